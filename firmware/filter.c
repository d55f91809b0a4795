#include "filter.h"

/* A switch's score goes up while it's closed and down while it's open. Its reading only changes at
 * plus or minus this limit, so that takes 4 samples from power-up, and 8 from the other end. */
#define SCORE_LIMIT 4

void filter_sample(struct filter *filter, uint8_t contacts) {
  for (int i = 0; i < SW_COUNT; i++) {
    uint8_t bit = 1 << i;
    int8_t *score = &filter->score[i];

    if (contacts & bit) {
      if (*score < SCORE_LIMIT && ++*score == SCORE_LIMIT) {
        filter->reading |= bit;
        filter->known |= bit;
      }
    } else if (*score > -SCORE_LIMIT && --*score == -SCORE_LIMIT) {
      filter->reading &= ~bit;
      filter->known |= bit;
    }
  }
}

bool filter_ready(const struct filter *filter) { return filter->known == (1 << SW_COUNT) - 1; }
