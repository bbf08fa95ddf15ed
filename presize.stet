// Learns how large each call site's buffers end up, and recommends starting sizes and growth steps
// that balance copying against unused space.

pub module
