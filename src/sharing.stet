// Decides which regions share a texture, when there aren't enough for all.
//
// It starts from a choice that works, and goes through the pairs of regions from the closest colors
// to the farthest. A pair is joined into one *group* if the others can be moved to make way for it.
import ./color { Palette }
import ./embosser { TextureId }
import ./picture { RegionId }

// The limits of the search, which README.md gives. A *move* gives one group a texture.
const most_regions = 1_000
const moves_for_a_pair = 10_000
const moves_in_all = 1_000_000

// A group goes by one of its regions.
type Group = RegionId

type Sharing {
  alike: [List<Bool>],
  // For each group, those that it mustn't feel like, since there's no gap between them.
  apart: List<Set<Group>>,
  chosen: List<TextureId>,
  groups: List<Group>,
  // How many groups have each texture.
  users: List<Int>,
  moves_left: Int,
}
  claim every texture in @chosen { texture < @alike.size }

// A try at giving two groups one texture, with no fewer in use than before.
type Attempt { pair: (Group, Group), in_use: Int, moves_left: Int, moved: List<Group> = [] }

// Returns a new texture for each region. `ranked` lists those that need one, and `apart` says for
// each which neighbors have to go on feeling different from it.
pub fn share_closest(
  ranked: [RegionId],
  palette: Palette,
  alike: [List<Bool>],
  take apart: List<Set<RegionId>>,
  chosen: [TextureId],
) -> List<TextureId> {
  proved require every texture in chosen { texture < alike.size }
  claim every texture in result { texture < alike.size }

  if ranked.size > most_regions { return copy chosen }
  var users = List.filled(alike.size, 0)
  for region in ranked { users[chosen[region]] += 1 }

  var sharing = Sharing {
    alike,
    apart,
    chosen: copy chosen,
    groups: copy ranked,
    users,
    moves_left: moves_in_all,
  }

  var group_of = List.filled_by(chosen.size, id => Group(id)), failed = Set<(Group, Group)>()
  for (first, second) in closest_first(ranked, palette, chosen) {
    if sharing.groups.size == sharing.in_use() { break }
    (a, b) = (group_of[first], group_of[second])
    if a == b or failed.has((a, b)) { continue }
    if not sharing.make_way(a, b) {
      failed.extend([(a, b), (b, a)])
      continue
    }

    sharing.join(a, b)
    for region in ranked {
      if group_of[region] == b { group_of[region] = a }
    }
  }

  group_of.map(group => sharing.chosen[group])
}

// Among equals, pairs that already share go first, so that nothing moves without a reason.
fn closest_first(
  ranked: [RegionId],
  palette: Palette,
  chosen: [TextureId],
) -> List<(RegionId, RegionId)> {
  var pairs = List<(RegionId, RegionId)>()
  for index, a in ranked {
    for b in ranked[index + 1..] { pairs.push((a, b)) }
  }

  pairs.sort_by_int(((a, b)) => 2 * palette.difference(a, b) + Int(chosen[a] != chosen[b]))
  pairs
}

fn Sharing.in_use(self) -> Int { @users.count(count => count > 0) }

// Makes two groups that have the same texture into one, which goes by the first.
fn Sharing.join(edit self, a: Group, b: Group) {
  for other in replace(edit @apart[b], Set()) {
    _ = @apart[other].swap_remove(b)
    @apart[other].add(a)
    @apart[a].add(other)
  }

  @groups.retain(group => group != b)
  @users[@chosen[b]] -= 1
}

// Gives the two groups the same texture, or else returns false and changes none.
fn Sharing.make_way(edit self, a: Group, b: Group) -> Bool {
  if @chosen[a] == @chosen[b] { return true }
  if @apart[a].has(b) or @moves_left == 0 { return false }

  allowed = min(moves_for_a_pair, @moves_left)
  var attempt = Attempt { pair: (a, b), in_use: @in_use(), moves_left: allowed }
  is_done = @try_move(edit attempt, a, @chosen[a]) or @try_others(edit attempt, a)
  @moves_left -= allowed - attempt.moves_left
  is_done
}

// Moves a group and then whatever that calls for, or else returns false and takes it all back.
fn Sharing.try_move(edit self, edit attempt: Attempt, group: Group, texture: TextureId) -> Bool {
  require texture < @alike.size

  if attempt.moves_left == 0 { return false }
  attempt.moves_left -= 1
  if attempt.moved.any(other => @alike[texture][@chosen[other]] and @apart[group].has(other)) {
    return false
  }

  before = @chosen[group]
  @give(group, texture)
  attempt.moved.push(group)
  if @settle(edit attempt) { return true }
  _ = attempt.moved.pop()
  @give(group, before)
  false
}

// Tries each texture but the group's own, with the least used first.
fn Sharing.try_others(edit self, edit attempt: Attempt, group: Group) -> Bool {
  for texture in List.filled_by(@alike.size, id => TextureId(id)).sorted_by(id => @users[id]) {
    if texture != @chosen[group] and @try_move(edit attempt, group, texture) { return true }
  }

  false
}

fn Sharing.give(edit self, group: Group, texture: TextureId) {
  require texture < @alike.size

  @users[@chosen[group]] -= 1
  @users[texture] += 1
  @chosen[group] = texture
}

// Makes the next move that's called for. No group is moved twice.
fn Sharing.settle(edit self, edit attempt: Attempt) -> Bool {
  (a, b) = attempt.pair
  if not attempt.moved.has(b) { return @try_move(edit attempt, b, @chosen[a]) }
  if @find_clash(attempt.moved) is some(group) { return @try_others(edit attempt, group) }
  if @in_use() >= attempt.in_use { return true }

  // A texture has fallen out of use. A group that shares its own is the likeliest to take one.
  for group in @groups.sorted_by(group => -@users[@chosen[group]]) {
    if attempt.moves_left == 0 { break }
    if attempt.moved.has(group) { continue }
    for texture in 0..@alike.size {
      if @users[texture] == 0 and @try_move(edit attempt, group, texture) { return true }
    }
  }

  false
}

// A group that feels like a neighbor which was moved.
fn Sharing.find_clash(self, moved: [Group]) -> Group? {
  for group in reverse moved {
    for other in @apart[group] {
      if @alike[@chosen[group]][@chosen[other]] { return other }
    }
  }

  none
}
