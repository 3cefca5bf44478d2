# tickless
A timer core that drives steady, wall-clock and sleep-counting timers from one hardware alarm.
