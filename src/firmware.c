// The C side of firmware.stet. It plays the circuit board's part: wiring, power and a tick a second.
// files: firmware
// cc: -O2 -Ifirmware firmware/filter.c
#include "stet.h"

#include "filter.h"

static uint8_t pack_switches(Switches switches) {
  return (switches.roof_low ? SW_ROOF_LOW : 0) | (switches.roof_full ? SW_ROOF_FULL : 0) |
         (switches.underground_empty ? SW_UNDERGROUND_EMPTY : 0) |
         (switches.borewell_empty ? SW_BOREWELL_EMPTY : 0);
}

static Switches unpack_switches(uint8_t bits) {
  return (Switches){
      .roof_low = bits & SW_ROOF_LOW,
      .roof_full = bits & SW_ROOF_FULL,
      .underground_empty = bits & SW_UNDERGROUND_EMPTY,
      .borewell_empty = bits & SW_BOREWELL_EMPTY,
  };
}

static FilteredSpanList firmware_filter(SpanList spans) {
  FilteredSpanList filtered = {0};
  struct filter filter = {0};
  for (size_t i = 0; i < spans.size; i++) {
    Inputs inputs = spans.data[i].inputs;
    for (int64_t second = 0; second < spans.data[i].seconds; second++) {
      struct filter before = filter;
      if (inputs.power_cut) filter = (struct filter){0};
      else filter_sample(&filter, pack_switches(inputs.contacts));

      if (second > 0 && filter.reading == before.reading && filter.known == before.known) {
        filtered.data[filtered.size - 1].seconds++;
      } else {
        SwitchesOrNone readings = {filter_ready(&filter), unpack_switches(filter.reading)};
        stet_push(&filtered, (FilteredSpan){.inputs = inputs, .readings = readings, .seconds = 1});
      }
    }
  }
  return filtered;
}
