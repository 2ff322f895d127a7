// Brings up a display panel by sending it an init sequence, which can read the panel's ID registers
// and choose a variant for its revision.

pub module

part bus
