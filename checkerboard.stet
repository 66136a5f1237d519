// Separates a grid into independent color classes that are stored contiguously, so that in-place
// neighbor updates can run as straight vector loops.

pub module
