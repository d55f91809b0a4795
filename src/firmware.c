// The C side of firmware.stet. It plays the circuit board's part: wiring, power and a tick a second.
// files: firmware
// cc: -O2 -Ifirmware firmware/filter.c firmware/pumpctl.c
#include "stet.h"

#include <stdlib.h>
#include <string.h>

#include "filter.h"
#include "pumpctl.h"

static uint8_t pack_switches(Switches switches) {
  return (switches.roof_low ? SW_ROOF_LOW : 0) | (switches.roof_full ? SW_ROOF_FULL : 0) |
         (switches.underground_empty ? SW_UNDERGROUND_EMPTY : 0) |
         (switches.borewell_empty ? SW_BOREWELL_EMPTY : 0);
}

static Switches unpack_switches(uint8_t bits) {
  return (Switches){
      .roof_low = bits & SW_ROOF_LOW,
      .roof_full = bits & SW_ROOF_FULL,
      .underground_empty = bits & SW_UNDERGROUND_EMPTY,
      .borewell_empty = bits & SW_BOREWELL_EMPTY,
  };
}

static void tick_filter(struct filter *filter, Inputs inputs) {
  if (inputs.power_cut) *filter = (struct filter){0};
  else filter_sample(filter, pack_switches(inputs.contacts));
}

static SwitchesOrNone readings_of(const struct filter *filter) {
  return (SwitchesOrNone){filter_ready(filter), unpack_switches(filter->reading)};
}

static FilteredSpanList firmware_filter(SpanList spans) {
  FilteredSpanList filtered = {0};
  struct filter filter = {0};
  for (size_t i = 0; i < spans.size; i++) {
    Inputs inputs = spans.data[i].inputs;
    for (int64_t second = 0; second < spans.data[i].seconds; second++) {
      struct filter before = filter;
      tick_filter(&filter, inputs);

      if (second > 0 && filter.reading == before.reading && filter.known == before.known) {
        filtered.data[filtered.size - 1].seconds++;
      } else {
        SwitchesOrNone readings = readings_of(&filter);
        stet_push(&filtered, (FilteredSpan){.inputs = inputs, .readings = readings, .seconds = 1});
      }
    }
  }
  return filtered;
}

struct Filter {
  struct filter state;
};

static Filter *firmware_Filter_power_up(void) {
  Filter *filter = calloc(1, sizeof *filter);
  if (!filter) abort();
  return filter;
}

static void firmware_free_Filter(Filter *self) { free(self); }

static Sample firmware_Filter_sample(Filter *self, Inputs inputs) {
  struct filter before = self->state;
  tick_filter(&self->state, inputs);
  return (Sample){
      .readings = readings_of(&self->state),
      .is_steady = memcmp(&before, &self->state, sizeof before) == 0,
  };
}

struct Board {
  struct pumpctl controller;
  Status status;  // in the last second
};

static const Status no_power = {Status_off, .off = Reason_no_power};

static const Status status_of_state[] = {
    [PUMP_UNDERGROUND] = {Status_running, .running = Source_underground},
    [PUMP_BOREWELL] = {Status_running, .running = Source_borewell},
    [OFF_UNSETTLED] = {Status_off, .off = Reason_unsettled},
    [OFF_ROOF_FULL] = {Status_off, .off = Reason_roof_full},
    [OFF_IDLE] = {Status_off, .off = Reason_idle},
    [OFF_NO_SOURCE] = {Status_off, .off = Reason_no_source},
    [OFF_RESTING] = {Status_off, .off = Reason_resting},
    [OFF_SOURCE_EMPTY] = {Status_off, .off = Reason_source_empty},
    [OFF_NO_FLOW] = {Status_off, .off = Reason_no_flow},
    [OFF_RUN_LIMIT] = {Status_off, .off = Reason_run_limit},
};

static bool same_status(Status a, Status b) {
  return a.kind == b.kind && (a.kind == Status_running ? a.running == b.running : a.off == b.off);
}

static bool has_flow(Status pump, Inputs inputs) {
  if (pump.kind != Status_running) return false;
  return !(pump.running == Source_borewell ? inputs.borewell_line_dry : inputs.underground_line_dry);
}

static void tick(Board *board, Inputs inputs) {
  if (inputs.power_cut) {
    board->status = no_power;
    return;
  }

  if (same_status(board->status, no_power)) pumpctl_boot(&board->controller);
  struct pumpctl_pins pins = {
      .contacts = pack_switches(inputs.contacts),
      .flow = has_flow(board->status, inputs),
      .reset = inputs.reset_pressed,
  };
  board->status = status_of_state[pumpctl_tick(&board->controller, pins)];
}

static Board *firmware_Board_new(void) {
  Board *board = malloc(sizeof *board);
  if (!board) abort();
  *board = (Board){.status = no_power};
  return board;
}

static void firmware_free_Board(Board *self) { free(self); }

static StretchList firmware_Board_play(Board *self, SpanList spans) {
  StretchList timeline = {0};
  for (size_t i = 0; i < spans.size; i++) {
    for (int64_t second = 0; second < spans.data[i].seconds; second++) {
      Status before = self->status;
      tick(self, spans.data[i].inputs);
      if (timeline.size > 0 && same_status(self->status, before)) {
        timeline.data[timeline.size - 1].seconds++;
      } else {
        stet_push(&timeline, (Stretch){.status = self->status, .seconds = 1});
      }
    }
  }
  return timeline;
}

static Stretch firmware_Board_preview(Board *self, Span span) {
  Board spare = *self;
  return firmware_Board_play(&spare, (SpanList){&span, 1}).data[0];
}
