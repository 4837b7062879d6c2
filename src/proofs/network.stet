// Why no piece is ever lost. A node drops a copy only for its confirmation, and while a
// confirmation is anywhere in the network, another node holds a copy that has gone further.
part of network

// It's safe to act on this news.
spec fn is_backed(nodes: [Node], news: News) -> Bool {
  if news is :confirmed(confirmation) {
    is_held(nodes, confirmation.piece, confirmation.hops + 1)
  } else {
    true
  }
}

spec fn Network.is_sound(self) -> Bool {
  every each in @nodes {
    every news in each.news { is_backed(@nodes, news) }
      and every id, most in each.custody.furthest { is_held(@nodes, id, most) }
  }
    and every _, cargo in @under_way {
      every news in cargo.news { is_backed(@nodes, news) }
    }
    and every (from, to), count in @news_passed { has_passed(@nodes, from, to, count, []) }
    and every contact, cargo in @under_way {
      has_passed(@nodes, contact.from, contact.to, cargo.news_count, cargo.news)
    }
}

// Each of the sender's first `count` items of news is known at the far end, or is on its way.
spec fn has_passed(nodes: [Node], from: NodeId, to: NodeId, count: Int, on_way: [News]) -> Bool {
  0 <= Int(from) < nodes.size and count <= nodes[Int(from)].news.size and every at in 0..count {
    news = nodes[Int(from)].news.key_at(at)
    on_way.has(news) or (0 <= Int(to) < nodes.size and nodes[Int(to)].news.has(news))
  }
}

// One node has acted, on news that was backed.
proof fn stays_sound(before: Network, after: Network, actor: NodeId, heard: [News]) {
  require before.is_sound() and every news in heard { is_backed(before.nodes, news) }
  require after.nodes.size == before.nodes.size and 0 <= Int(actor) < before.nodes.size
  require every at in 0..before.nodes.size {
    at == Int(actor) or identical(after.nodes[at], before.nodes[at])
  }

  require after.nodes[Int(actor)].follows(before.nodes[Int(actor)], heard)
  require identical(after.under_way, before.under_way)
  require identical(after.news_passed, before.news_passed)
  claim after.is_sound() and keeps_every_piece(after.nodes, before.nodes)

  // The confirmation of a dropped copy was backed by a further one, which is at another node.
  prove keeps_every_piece(after.nodes, before.nodes)
  prove every news: News {
    not is_backed(before.nodes, news) or is_backed(after.nodes, news)
  }

  acted = after.nodes[Int(actor)]
  prove every id, most in acted.custody.furthest { is_held(after.nodes, id, most) }
  prove every news in acted.news { is_backed(after.nodes, news) }
}
