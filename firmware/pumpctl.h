/* The older pump controller. One pump fills the roof tank, and a valve picks its source. */
#ifndef PUMPCTL_H
#define PUMPCTL_H

#include "filter.h"

/* What the front panel shows. The pump runs in the first two states, and is off in the rest. */
enum pumpctl_state {
  PUMP_UNDERGROUND,
  PUMP_BOREWELL,
  OFF_UNSETTLED,
  OFF_ROOF_FULL,
  OFF_IDLE,
  OFF_NO_SOURCE,
  OFF_RESTING,
  OFF_SOURCE_EMPTY,
  OFF_NO_FLOW,
  OFF_RUN_LIMIT,
};

struct pumpctl_pins {
  uint8_t contacts; /* SW_ bits */
  bool flow;        /* water moved in the last second */
  bool reset;
};

struct pumpctl {
  /* This survives a power cut, and is all zeros in a new controller. */
  struct {
    bool underground_fault, borewell_fault;
    uint8_t run_minutes; /* of the run in progress, in minutes to spare the EEPROM */
  } eeprom;

  struct {
    struct filter filter;
    bool filling, running, on_borewell;
    uint16_t run_seconds, dry_seconds, rest_left;
  } ram;
};

/* Call this at power-up. */
void pumpctl_boot(struct pumpctl *ctl);

/* Call this once a second. */
enum pumpctl_state pumpctl_tick(struct pumpctl *ctl, struct pumpctl_pins pins);

#endif
