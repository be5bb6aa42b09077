// Finds cheapest routes when some sequences of edges are banned or cost extra, and some zones are
// closed to through traffic.

pub module

import ./core/networks

pub type Network = networks.Network
pub type NodeId = networks.NodeId
pub type EdgeId = networks.EdgeId
pub type RuleId = networks.RuleId
pub type Node = networks.Node
pub type Edge = networks.Edge
pub type Rule = networks.Rule
pub type Effect = networks.Effect
pub type Cost = networks.Cost
pub type InputError = networks.InputError
