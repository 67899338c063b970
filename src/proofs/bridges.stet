// The search's invariants, and why the lowest ranks tell which links are bridges.
part of bridges

spec fn Lead.is_on(self, network: Network) -> Bool {
  @link < network.links.size and network.links[@link].touches(@mark)
}

spec fn Lead.start(self, network: Network) -> Size { network.links[@link].other_end(@mark) }

// Whether each crossing comes to a mark that isn't held, and that no earlier one touches.
pub spec fn cross_outward(crossings: [Crossing], links: [Link], held: [Height?]) -> Bool {
  (every crossing in crossings {
    crossing.link < links.size
      and links[crossing.link].touches(crossing.far_mark)
      and links[crossing.link].from != links[crossing.link].to
      and crossing.far_mark < held.size
      and held[crossing.far_mark] is none
  })
    and every later, crossing in crossings {
      every earlier in 0..later {
        not links[crossings[earlier].link].touches(crossing.far_mark)
      }
    }
}

spec fn has_lead(leads: [Lead], link: Int, mark: Int) -> Bool {
  any lead in leads { lead.link == link and lead.mark == mark }
}

spec fn has_leads_from(leads: [Lead], network: Network, mark: Size) -> Bool {
  every index, link in network.links {
    if link.touches(mark) { has_lead(leads, index, link.other_end(mark)) }
  }
}

// Whether the ranks follow the order, and each mark in it was found from one of lower rank.
spec fn Tree.has_ranks(self, network: Network) -> Bool {
  @ranks.size == network.fixed_heights.size
    and @ways_in.size == @ranks.size
    and (every at, mark in @order { mark < @ranks.size and @ranks[mark] == at + 1 })
    and every mark, way_in in @ways_in {
      if way_in is some(link) {
        link < network.links.size
          and network.links[link].touches(mark)
          and @ranks[network.links[link].other_end(mark)] < @ranks[mark] <= @order.size
          and @order[@ranks[mark] - 1] == mark
      } else {
        @ranks[mark] == 0
      }
    }
}

spec fn Tree.is_tree(self, network: Network, held: [Height?]) -> Bool {
  @has_ranks(network) and held.size == @ranks.size and every mark, height in held {
    if @ways_in[mark] is not none { height is none and @has_found(held, @parent(network, mark)) }
  }
}

spec fn Tree.has_found(self, held: [Height?], mark: Size) -> Bool {
  held[mark] is not none or @ways_in[mark] is not none
}

// The mark that this one was found from, or itself if there's none.
spec fn Tree.parent(self, network: Network, mark: Size) -> Size {
  link = @ways_in[mark] else return mark
  network.links[link].other_end(mark)
}

// Whether the search never went back past a mark while it had a link that led somewhere new.
spec fn Tree.is_depth_first(self, network: Network) -> Bool {
  every link in network.links {
    every mark in 0..@ranks.size {
      @stays_past(network, link.from, link.to, mark)
        and @stays_past(network, link.to, link.from, mark)
    }
  }
}

spec fn Tree.stays_past(self, network: Network, near: Size, far: Size, mark: Size) -> Bool {
  not (@ranks[near] < @ranks[mark] <= @ranks[far]) or @ranks[near] <= @ranks[@parent(network, mark)]
}

// Whether the leads start at marks that have been found, with the latest on top.
spec fn Tree.stacks_by_rank(self, network: Network, held: [Height?], leads: [Lead]) -> Bool {
  (every lead in leads {
    lead.is_on(network) and @has_found(held, lead.start(network))
  })
    and every later in 0..leads.size {
      every earlier in 0..later {
        @ranks[leads[earlier].start(network)] <= @ranks[leads[later].start(network)]
      }
    }
}

// Whether each link from a mark that's been found to one that hasn't is a lead, which the search
// hasn't gone back past.
spec fn Tree.has_all_leads(self, network: Network, held: [Height?], leads: [Lead]) -> Bool {
  every index, link in network.links {
    @is_waiting(network, held, leads, index, link.from, link.to)
      and @is_waiting(network, held, leads, index, link.to, link.from)
  }
}

spec fn Tree.is_waiting(
  self,
  network: Network,
  held: [Height?],
  leads: [Lead],
  link: Int,
  near: Size,
  far: Size,
) -> Bool {
  not @has_found(held, near)
    or @has_found(held, far)
    or (has_lead(leads, link, far) and every mark in 0..@ranks.size {
      if @ranks[near] < @ranks[mark] { @ranks[near] <= @ranks[@parent(network, mark)] }
    })
}

spec fn Tree.is_complete(self, network: Network, held: [Height?]) -> Bool {
  @is_tree(network, held)
    and @is_depth_first(network)
    and every mark in 0..held.size { @has_found(held, mark) }
}

// Whether the link is one of the mark's, and isn't its way in.
spec fn Tree.leaves_by(self, network: Network, mark: Size, link: Size) -> Bool {
  link < network.links.size and network.links[link].touches(mark) and @ways_in[mark] != link
}

// The lowest rank that the mark reaches by this link.
spec fn Tree.rank_by(self, network: Network, lowest: [Size], mark: Size, link: Size) -> Size {
  neighbor = network.links[link].other_end(mark)
  if @ways_in[neighbor] == link { lowest[neighbor] } else { @ranks[neighbor] }
}

spec fn Tree.is_lowest(self, network: Network, lowest: [Size], mark: Size) -> Bool {
  lowest[mark] <= @ranks[mark]
    and (every link in 0..network.links.size {
      if @leaves_by(network, mark, link) { lowest[mark] <= @rank_by(network, lowest, mark, link) }
    })
    and (lowest[mark] == @ranks[mark] or any link in 0..network.links.size {
      @leaves_by(network, mark, link) and lowest[mark] == @rank_by(network, lowest, mark, link)
    })
}

spec fn Tree.has_lowest(self, network: Network, lowest: [Size]) -> Bool {
  lowest.size == @ranks.size and every mark in 0..lowest.size {
    if @ranks[mark] > 0 { @is_lowest(network, lowest, mark) }
  }
}

// Whether the two lists are filled in for the marks whose ranks are up to `done`.
spec fn Tree.has_marked(
  self,
  network: Network,
  lowest: [Size],
  is_bridge: [Bool],
  is_beyond: [Bool],
  done: Int,
) -> Bool {
  is_bridge.size == network.links.size
    and is_beyond.size == @ranks.size
    and (every link, marked in is_bridge {
      if marked {
        @ways_in[network.links[link].from] == link or @ways_in[network.links[link].to] == link
      }
    })
    and every mark, way_in in @ways_in {
      if way_in is some(link) {
        if @ranks[mark] <= done {
          is_bridge[link] == (lowest[mark] >= @ranks[mark])
            and is_beyond[mark] == (is_bridge[link] or is_beyond[@parent(network, mark)])
        }
      } else {
        not is_beyond[mark]
      }
    }
}

spec fn Tree.is_in_branch(self, network: Network, top: Size, mark: Size) -> Bool {
  require @has_ranks(network), mark < @ranks.size
  decreases @ranks[mark]

  mark == top
    or (@ways_in[mark] is not none and @is_in_branch(network, top, @parent(network, mark)))
}

// Whether the search is over, and the lowest ranks have been worked out.
spec fn Tree.is_done(self, network: Network, held: [Height?], lowest: [Size]) -> Bool {
  @is_complete(network, held) and @has_lowest(network, lowest)
}

// Whether the mark was found by this link, and its branch touches nothing of lower rank.
spec fn Tree.hangs_by(self, lowest: [Size], top: Size, link: Int) -> Bool {
  top < @ranks.size
    and @ways_in[top] is some(way_in)
    and way_in == link
    and lowest[top] >= @ranks[top]
}

// Going up from `mark` toward the near end of a link that leaves its branch never crosses a bridge.
proof fn climb_stays_in_branch(
  tree: Tree,
  network: Network,
  held: [Height?],
  lowest: [Size],
  top: Size,
  bridge: Size,
  link: Size,
  near: Size,
  mark: Size,
) {
  require tree.is_done(network, held, lowest), tree.hangs_by(lowest, top, bridge)
  require link < network.links.size, network.links[link].touches(near), mark < held.size
  require lowest[mark]
    <= tree.ranks[near]
    < tree.ranks[mark]
    <= tree.ranks[network.links[link].other_end(near)]
  claim tree.is_in_branch(network, top, mark) == tree.is_in_branch(network, top, near)
  decreases tree.ranks[mark]

  parent = tree.parent(network, mark)
  prove tree.stays_past(network, near, network.links[link].other_end(near), mark)
  if tree.ranks[parent] > tree.ranks[near] {
    climb_stays_in_branch(tree, network, held, lowest, top, bridge, link, near, parent)
  }
}

proof fn only_bridge_leaves_branch(
  tree: Tree,
  network: Network,
  held: [Height?],
  lowest: [Size],
  top: Size,
  bridge: Size,
  link: Size,
) {
  require tree.is_done(network, held, lowest), tree.hangs_by(lowest, top, bridge)
  require link < network.links.size, link != bridge
  claim tree.is_in_branch(network, top, network.links[link].from)
    == tree.is_in_branch(network, top, network.links[link].to)

  ends = network.links[link]
  near = if tree.ranks[ends.from] < tree.ranks[ends.to] { ends.from } else { ends.to }
  far = ends.other_end(near)
  if tree.ranks[near] < tree.ranks[far] and tree.leaves_by(network, far, link) {
    climb_stays_in_branch(tree, network, held, lowest, top, bridge, link, near, far)
  }
}

proof fn branch_needs_bridge(
  tree: Tree,
  network: Network,
  held: [Height?],
  lowest: [Size],
  top: Size,
  bridge: Size,
  mark: Size,
  hops: Int,
) {
  require tree.is_done(network, held, lowest), tree.hangs_by(lowest, top, bridge)
  require mark < held.size, tree.is_in_branch(network, top, mark)
  claim not network.reaches_within(held, mark, bridge, hops)
  decreases hops

  if hops <= 0 { return }
  prove every index, link in network.links {
    if index != bridge and link.touches(mark) {
      not network.reaches_within(held, link.other_end(mark), bridge, hops - 1)
    }
  } by {
    only_bridge_leaves_branch(tree, network, held, lowest, top, bridge, index)
    branch_needs_bridge(tree, network, held, lowest, top, bridge, link.other_end(mark), hops - 1)
  }
}

proof fn way_to_held_is_found(
  network: Network,
  held: [Height?],
  mark: Int,
  left_out: Int,
  hops: Hops,
) {
  require network.reaches_within(held, mark, left_out, hops.count)
  claim network.reaches_without(held, mark, left_out)
}

proof fn link_extends_way_to_held(
  network: Network,
  held: [Height?],
  mark: Size,
  left_out: Int,
  link: Size,
) {
  require link < network.links.size, link != left_out, network.links[link].touches(mark)
  require network.reaches_without(held, network.links[link].other_end(mark), left_out)
  claim network.reaches_without(held, mark, left_out)

  prove every hops: Hops {
    if network.reaches_within(held, network.links[link].other_end(mark), left_out, hops.count) {
      network.reaches_without(held, mark, left_out)
    }
  } by {
    way_to_held_is_found(network, held, mark, left_out, Hops { count: max(hops.count, 0) + 1 })
  }
}

// A mark can go back the way that it was found, unless that takes the link that's left out.
proof fn way_in_leads_back(
  tree: Tree,
  network: Network,
  held: [Height?],
  mark: Size,
  left_out: Size,
) {
  require tree.is_complete(network, held), mark < held.size
  require every top in 0..held.size {
    if tree.ways_in[top] == left_out {
      tree.ranks[mark] < tree.ranks[top] or network.reaches_without(held, top, left_out)
    }
  }

  claim network.reaches_without(held, mark, left_out)
  decreases tree.ranks[mark]

  if tree.ways_in[mark] is some(link) {
    if link == left_out { return }
    way_in_leads_back(tree, network, held, tree.parent(network, mark), left_out)
    link_extends_way_to_held(network, held, mark, left_out, link)
  }
}

// A mark whose branch touches a rank below `top`'s can get there without `top`'s way in.
proof fn branch_has_way_out(
  tree: Tree,
  network: Network,
  held: [Height?],
  lowest: [Size],
  top: Size,
  left_out: Size,
  mark: Size,
) {
  require tree.is_done(network, held, lowest), top < held.size, tree.ways_in[top] == left_out
  require mark < held.size, lowest[mark] < tree.ranks[top] <= tree.ranks[mark]
  claim network.reaches_without(held, mark, left_out)
  decreases tree.order.size - tree.ranks[mark]

  prove every link in 0..network.links.size {
    if tree.leaves_by(network, mark, link)
        and lowest[mark] == tree.rank_by(network, lowest, mark, link) {
      network.reaches_without(held, mark, left_out)
    }
  } by {
    neighbor = network.links[link].other_end(mark)
    if tree.ways_in[neighbor] == link {
      branch_has_way_out(tree, network, held, lowest, top, left_out, neighbor)
    } else {
      way_in_leads_back(tree, network, held, neighbor, left_out)
    }

    link_extends_way_to_held(network, held, mark, left_out, link)
  }
}

// Whether the two lists are all filled in.
spec fn Tree.is_marked(
  self,
  network: Network,
  held: [Height?],
  lowest: [Size],
  is_bridge: [Bool],
  is_beyond: [Bool],
) -> Bool {
  @is_done(network, held, lowest)
    and @has_marked(network, lowest, is_bridge, is_beyond, @order.size)
}

proof fn other_links_can_go(
  tree: Tree,
  network: Network,
  held: [Height?],
  lowest: [Size],
  is_bridge: [Bool],
  is_beyond: [Bool],
  mark: Size,
  left_out: Size,
) {
  require tree.is_marked(network, held, lowest, is_bridge, is_beyond)
  require mark < held.size,
    left_out < network.links.size,
    not is_bridge[left_out] or not is_beyond[mark]
  claim network.reaches_without(held, mark, left_out)
  decreases tree.ranks[mark]

  if tree.ways_in[mark] is some(link) {
    if link == left_out {
      branch_has_way_out(tree, network, held, lowest, mark, link, mark)
    } else {
      other_links_can_go(
        tree,
        network,
        held,
        lowest,
        is_bridge,
        is_beyond,
        tree.parent(network, mark),
        left_out,
      )
      link_extends_way_to_held(network, held, mark, left_out, link)
    }
  }
}

proof fn branch_is_cut_off(
  tree: Tree,
  network: Network,
  held: [Height?],
  lowest: [Size],
  top: Size,
  bridge: Size,
  mark: Size,
) {
  require tree.is_done(network, held, lowest), tree.hangs_by(lowest, top, bridge)
  require mark < held.size, tree.is_in_branch(network, top, mark)
  claim not network.reaches_without(held, mark, bridge)

  prove every hops: Hops { not network.reaches_within(held, mark, bridge, hops.count) } by {
    branch_needs_bridge(tree, network, held, lowest, top, bridge, mark, hops.count)
  }
}

// Goes up from `top` to the first bridge, which `mark` is beyond too.
proof fn some_bridge_is_needed(
  tree: Tree,
  network: Network,
  held: [Height?],
  lowest: [Size],
  is_bridge: [Bool],
  is_beyond: [Bool],
  mark: Size,
  top: Size,
) {
  require tree.is_marked(network, held, lowest, is_bridge, is_beyond)
  require mark < held.size, top < held.size, is_beyond[top]
  require every above in 0..held.size {
    if tree.is_in_branch(network, above, top) { tree.is_in_branch(network, above, mark) }
  }

  claim network.rests_on_one_link(held, mark)
  decreases tree.ranks[top]

  link = tree.ways_in[top] else 0
  if is_bridge[link] {
    branch_is_cut_off(tree, network, held, lowest, top, link, mark)
  } else {
    some_bridge_is_needed(
      tree,
      network,
      held,
      lowest,
      is_bridge,
      is_beyond,
      mark,
      tree.parent(network, top),
    )
  }
}

proof fn marks_are_right(
  tree: Tree,
  network: Network,
  held: [Height?],
  lowest: [Size],
  is_bridge: [Bool],
  is_beyond: [Bool],
) {
  require tree.is_marked(network, held, lowest, is_bridge, is_beyond)
  claim every link, marked in is_bridge { marked == network.is_bridge(held, link) }
  claim every mark, marked in is_beyond { marked == network.rests_on_one_link(held, mark) }

  prove every mark in 0..held.size {
    every link in 0..is_bridge.size {
      if not is_bridge[link] or not is_beyond[mark] { network.reaches_without(held, mark, link) }
    }
  } by {
    other_links_can_go(tree, network, held, lowest, is_bridge, is_beyond, mark, link)
  }

  prove every link, ends in network.links {
    if is_bridge[link] { network.is_bridge(held, link) }
  } by {
    top = if tree.ways_in[ends.from] == link { ends.from } else { ends.to }
    branch_is_cut_off(tree, network, held, lowest, top, link, top)
  }

  prove every mark in 0..held.size {
    if is_beyond[mark] { network.rests_on_one_link(held, mark) }
  } by {
    some_bridge_is_needed(tree, network, held, lowest, is_bridge, is_beyond, mark, mark)
  }
}
