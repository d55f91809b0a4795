/* This is the behavior that the replacement is compared with, so leave its oddities as they are. */
#include "pumpctl.h"

#include <string.h>

#define MAX_RUN_SECONDS (40 * 60)
#define MAX_DRY_SECONDS 30
#define REST_SECONDS    (10 * 60)

void pumpctl_boot(struct pumpctl *ctl) {
  memset(&ctl->ram, 0, sizeof ctl->ram);
  /* A run that was cut off counts toward the next one, so flickers can't defeat the run limit. */
  ctl->ram.run_seconds = ctl->eeprom.run_minutes * 60;
}

static bool reads(const struct pumpctl *ctl, uint8_t bit) { return ctl->ram.filter.reading & bit; }

static enum pumpctl_state run(struct pumpctl *ctl) {
  ctl->ram.running = true;
  if (++ctl->ram.run_seconds % 60 == 0) ctl->eeprom.run_minutes++;
  return ctl->ram.on_borewell ? PUMP_BOREWELL : PUMP_UNDERGROUND;
}

static enum pumpctl_state stop(struct pumpctl *ctl, enum pumpctl_state reason) {
  ctl->ram.running = false;
  ctl->ram.run_seconds = ctl->ram.dry_seconds = 0;
  ctl->ram.rest_left = REST_SECONDS;
  ctl->eeprom.run_minutes = 0;
  return reason;
}

static enum pumpctl_state tick_running(struct pumpctl *ctl, bool flow) {
  ctl->ram.dry_seconds = flow ? 0 : ctl->ram.dry_seconds + 1;
  if (ctl->ram.dry_seconds >= MAX_DRY_SECONDS) {
    if (ctl->ram.on_borewell) ctl->eeprom.borewell_fault = true;
    else ctl->eeprom.underground_fault = true;
    return stop(ctl, OFF_NO_FLOW);
  }

  if (reads(ctl, SW_ROOF_FULL)) return stop(ctl, OFF_ROOF_FULL);
  if (ctl->ram.run_seconds >= MAX_RUN_SECONDS) {
    ctl->ram.filling = false; /* the full switch may be stuck, with the roof overflowing */
    return stop(ctl, OFF_RUN_LIMIT);
  }

  uint8_t source_empty = ctl->ram.on_borewell ? SW_BOREWELL_EMPTY : SW_UNDERGROUND_EMPTY;
  return reads(ctl, source_empty) ? stop(ctl, OFF_SOURCE_EMPTY) : run(ctl);
}

static enum pumpctl_state tick_stopped(struct pumpctl *ctl) {
  if (!ctl->ram.filling) {
    ctl->ram.on_borewell = false;
    return reads(ctl, SW_ROOF_FULL) ? OFF_ROOF_FULL : OFF_IDLE;
  }

  bool underground_ok = !reads(ctl, SW_UNDERGROUND_EMPTY) && !ctl->eeprom.underground_fault;
  bool borewell_ok = !reads(ctl, SW_BOREWELL_EMPTY) && !ctl->eeprom.borewell_fault;
  if (!underground_ok && !borewell_ok) return OFF_NO_SOURCE;
  if (ctl->ram.rest_left > 0) return OFF_RESTING;

  /* During a fill, the valve stays where it is unless that source is no good. */
  ctl->ram.on_borewell = ctl->ram.on_borewell ? borewell_ok : !underground_ok;
  return run(ctl);
}

enum pumpctl_state pumpctl_tick(struct pumpctl *ctl, struct pumpctl_pins pins) {
  filter_sample(&ctl->ram.filter, pins.contacts);
  if (pins.reset) ctl->eeprom.underground_fault = ctl->eeprom.borewell_fault = false;
  if (ctl->ram.rest_left > 0) ctl->ram.rest_left--;
  if (!filter_ready(&ctl->ram.filter)) return OFF_UNSETTLED;

  if (reads(ctl, SW_ROOF_FULL)) ctl->ram.filling = false;
  else if (reads(ctl, SW_ROOF_LOW)) ctl->ram.filling = true;

  return ctl->ram.running ? tick_running(ctl, pins.flow) : tick_stopped(ctl);
}
