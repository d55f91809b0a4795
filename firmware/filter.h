/* Steadies the level switches, whose contacts bounce and pick up noise on their long wires. */
#ifndef FILTER_H
#define FILTER_H

#include <stdbool.h>
#include <stdint.h>

#define SW_ROOF_LOW          0x01
#define SW_ROOF_FULL         0x02
#define SW_UNDERGROUND_EMPTY 0x04
#define SW_BOREWELL_EMPTY    0x08
#define SW_COUNT             4

/* This lives in RAM, and is all zeros at power-up. */
struct filter {
  int8_t score[SW_COUNT];
  uint8_t reading; /* the SW_ bits that are believed to be closed */
  uint8_t known;   /* the SW_ bits that have had a reading since power-up */
};

/* Call this once a second, with the SW_ bits of the contacts that are closed. */
void filter_sample(struct filter *filter, uint8_t contacts);

/* The readings mean nothing until this is true. */
bool filter_ready(const struct filter *filter);

#endif
