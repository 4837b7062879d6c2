// Why no scan is ever lost. A node drops a copy only for its confirmation, and while a confirmation
// is anywhere in the network, another node holds a copy that has gone further.
part of network

// It's safe to act on this news.
spec fn is_backed(nodes: [Node], news: News) -> Bool {
  if news is :confirmed(confirmation) {
    is_held(nodes, confirmation.scan, confirmation.hops + 1)
  } else {
    true
  }
}

spec fn Network.is_sound(self) -> Bool {
  every each in @nodes {
    every news in each.news { is_backed(@nodes, news) }
      and every id, most in each.custody.furthest { is_held(@nodes, id, most) }
  }
    and every _, cargo in @under_way {
      every news in cargo.news { is_backed(@nodes, news) }
    }
}

// One node has acted, on news that was backed.
proof fn stays_sound(before: Network, after: Network, actor: NodeId, heard: [News]) {
  require before.is_sound() and every news in heard { is_backed(before.nodes, news) }
  require after.nodes.size == before.nodes.size and 0 <= Int(actor) < before.nodes.size
  require every at in 0..before.nodes.size {
    at == Int(actor) or identical(after.nodes[at], before.nodes[at])
  }

  require after.nodes[Int(actor)].follows(before.nodes[Int(actor)], heard)
  require identical(after.under_way, before.under_way)
  claim after.is_sound() and keeps_every_scan(after.nodes, before.nodes)

  // The confirmation of a dropped copy was backed by a further one, which is at another node.
  prove keeps_every_scan(after.nodes, before.nodes)
  prove every news: News {
    not is_backed(before.nodes, news) or is_backed(after.nodes, news)
  }

  acted = after.nodes[Int(actor)]
  prove every id, most in acted.custody.furthest { is_held(after.nodes, id, most) }
  prove every news in acted.news { is_backed(after.nodes, news) }
}
