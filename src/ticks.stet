// Time in the mesh is counted in ticks. A node's clock never runs backward, even over a restart,
// so a node can stamp what it says with the time. Stamps from different nodes are never compared.
pub type Tick = Size

// A length of time that can't be zero.
pub type Period = Size where it >= 1
