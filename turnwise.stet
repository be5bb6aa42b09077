// Finds cheapest routes when some sequences of edges are banned or cost extra, and some zones are
// closed to through traffic.

pub module

import ./core/networks

pub type Network = networks.Network
pub type NodeId = networks.NodeId
pub type EdgeId = networks.EdgeId
pub type Node = networks.Node
pub type Edge = networks.Edge
pub type Cost = networks.Cost
pub type InputError = networks.InputError
