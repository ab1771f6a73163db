// Which value each local belongs to, for the values that have one of their own.

import ./flowchart { NodeId }

pub type Owners { locals: List<u32?>, nodes: List<NodeId?> }
  claim are_inverse(@locals, @nodes)

spec fn are_inverse(locals: [u32?], nodes: [NodeId?]) -> Bool {
  (every node, own in locals {
    if own is some(local) { local < nodes.size and nodes[local] == node }
  })
    and every local, owner in nodes {
      if owner is some(node) {
        node < locals.size and locals[node] is some(own) and own == local
      }
    }
}

// Returns none if two values have the same local, or one has a local that doesn't exist.
pub fn Owners.of(own_locals: [u32?], local_count: Size) -> Owners? {
  var nodes = List<NodeId?>.filled(local_count, none)
  for node, own in own_locals {
    local = own else continue
    if local >= local_count or nodes[local] is not none { return none }
    nodes[local] = node
  }

  Owners { locals: own_locals, nodes }
}

pub fn Owners.local_of(self, node: NodeId) -> u32? { try @locals.get(node) }
pub fn Owners.owner_of(self, local: u32) -> NodeId? { try @nodes.get(local) }
