// The regions as a tree. It's built from the inside out, by wrapping what's there in a new region.

// What a region is made of, and what the browser can stand on: a region's number, or an
// instruction's position.
pub type Part = region(u32) | instruction(u32)

// The positions `start..end`.
pub data Extent { start: u32, end: u32 }

pub fn Extent.has(self, position: Int) -> Bool { @start <= position < @end }

pub fn Extent.size(self) -> Int { Int(@end) - @start }

spec fn is_within(inner: Extent, outer: Extent) -> Bool {
  outer.start <= inner.start and inner.end <= outer.end
}

// A part's first position, and the one after its last. A region that isn't in `extents` is empty.
pub spec fn bounds(extents: [Extent], part: Part) -> (Int, Int) {
  match part {
    :instruction(position) => (position, position + 1)
    :region(region) if region < extents.size => (extents[region].start, extents[region].end)
    :region(_) => (0, 0)
  }
}

// Where the first `count` of a region's parts end.
pub spec fn boundary(extents: [Extent], parts: [Part], start: Int, count: Int) -> Int {
  if 0 < count <= parts.size { bounds(extents, parts[count - 1]).1 } else { start }
}

// These parts, laid end to end, are just the positions `start..end`, and none of them is empty.
pub spec fn fills(extents: [Extent], parts: [Part], start: Int, end: Int) -> Bool {
  boundary(extents, parts, start, parts.size) == end and every index, part in parts {
    bounds(extents, part).0 == boundary(extents, parts, start, index)
      and start <= bounds(extents, part).0 < bounds(extents, part).1 <= end
  }
}

pub type Tree {
  pub readonly extents: List<Extent> = [],  // By region.
  owners: List<u32?>,  // The innermost region at each position.
  is_interior: List<Bool>,  // Whether each position is in a region that starts before it.
  links: Links,
}
  // Regions never partly overlap, and no two are the same.
  claim every later in 0..@extents.size {
    every earlier in 0..later {
      @extents[earlier].end <= @extents[later].start
        or (is_within(@extents[earlier], @extents[later]) and @extents[earlier] != @extents[later])
    }
  }
  // An instruction's owner is the first region that holds it.
  claim every at, owner in @owners {
    if owner is some(region) { region < @extents.size and @extents[region].has(at) }
  }
  claim @is_interior.size == @owners.size
  claim every extent in @extents { extent.start < extent.end <= @owners.size }
  claim every region, extent in @extents {
    every at in extent.start..extent.end { @owners[at] is some(owner) and owner <= region }
  }
  claim every extent in @extents {
    every at in extent.start + 1..extent.end { @is_interior[at] }
  }
  claim every extent in @extents { extent.end <= @extents[@extents.size - 1].end }
  claim every at, outermost in @links.outermost {
    if outermost is some(region) { region < @extents.size and @extents[region].start == at }
  }
  // A region's parts fill it, with no gap and no overlap, and those that are regions came before
  // it.
  claim @links.part_starts.size == @extents.size + 1
  claim @links.part_starts[@extents.size] == @links.parts.size
  claim every region, extent in @extents {
    @links.part_starts[region] <= @links.part_starts[region + 1] <= @links.parts.size
      and fills(
        @extents[..region],
        @links.parts[@links.part_starts[region]..@links.part_starts[region + 1]],
        extent.start,
        extent.end,
      )
  }

type Links {
  parents: List<u32?> = [],
  parts: List<Part> = [],  // Each region's parts in turn.
  part_starts: List<u32> = [0],
  outermost: List<u32?>,  // The largest region that starts at each position.
}

pub fn Tree.new(instruction_count: Size) -> Tree {
  Tree {
    owners: List.filled(instruction_count, none),
    is_interior: List.filled(instruction_count, false),
    links: Links { outermost: List.filled(instruction_count, none) },
  }
}

// Adds a region, and returns its number. Regions have to come by where they end, inner ones first.
pub fn Tree.wrap(edit self, extent: Extent) -> u32 {
  require extent.start < extent.end <= @owners.size
  require not @is_interior[extent.start]
  require if @extents.last() is some(last) {
    last.end < extent.end or (last.end == extent.end and extent.start < last.start)
  }

  claim @extents == old @extents + [extent]

  region = u32(@extents.size)
  var at = extent.start
  while at < extent.end {
    invariant every position, is_interior in @is_interior {
      is_interior == ((old @is_interior)[position] or extent.start < position < at)
    }

    invariant fills(@extents, @links.parts[old @links.parts.size..], extent.start, at)

    if at > extent.start { @is_interior[at] = true }
    if @owners[at] is none {
      @owners[at] = region
      @links.parts.push(:instruction(at))
      at += 1
    } else {
      inner = @links.outermost[at] else panic("parts follow each other without a gap")
      @links.parents[inner] = region
      @links.parts.push(:region(inner))
      at = @extents[inner].end
    }
  }

  @extents.push(extent)
  @links.outermost[extent.start] = region
  @links.parents.push(none)
  @links.part_starts.push(u32(@links.parts.size))
  region
}

// Returns the region that an instruction belongs to.
pub fn Tree.innermost(self, position: u32) -> u32? {
  require position < @owners.size

  // It holds the instruction, and is strictly inside every other region that does.
  claim if result is some(owner) { @extents[owner].has(position) }
  claim every region, extent in @extents {
    if extent.has(position) {
      result is some(owner)
        and (owner == region or (is_within(@extents[owner], extent) and @extents[owner] != extent))
    }
  }

  @owners[position]
}

pub fn Tree.root(self) -> Part { :region(u32(@extents.size - 1)) }

pub fn Tree.parent(self, part: Part) -> u32? {
  match part {
    :region(region) => @links.parents[region]
    :instruction(position) => @innermost(position)
  }
}

pub fn Tree.parts(self, part: Part) -> [Part] {
  claim if part is :region(region) {
    region < @extents.size
      and fills(@extents[..region], result, @extents[region].start, @extents[region].end)
  }

  :region(region) = part else return []
  @links.parts[@links.part_starts[region]..@links.part_starts[region + 1]]
}

pub fn Tree.extent(self, part: Part) -> Extent {
  match part {
    :region(region) => @extents[region]
    :instruction(position) => Extent { start: position, end: position + 1 }
  }
}

// Returns the parts of this one's parent, and its own index among them.
pub fn Tree.siblings(self, part: Part) -> ([Part], Int)? {
  siblings = @parts(:region(try @parent(part)))
  start = @extent(part).start
  (siblings, siblings.partition_point(sibling => @extent(sibling).start < start))
}
