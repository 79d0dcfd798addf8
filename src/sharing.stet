// Decides which regions share a texture, when there aren't enough for all.
//
// It starts from a choice that works, and goes through the pairs of regions from the closest colors
// to the farthest. A pair is joined into one *group* if the others can be moved to make way for it.
import ./choice { Choice }
import ./clashes { Borders }
import ./color { Palette }
import ./embosser { TextureId }
import ./picture { RegionId }

// The limits of the search, which README.md gives. A *move* gives one group a texture.
const most_regions = 1_000
const moves_for_a_pair = 10_000
const moves_in_all = 1_000_000

// A group goes by one of its regions.
type Group = RegionId

type Sharing {
  // Its regions are the groups, so each group counts as one user of its texture.
  choice: Choice,
  // For each group, those that it mustn't feel like, since there's no gap between them.
  apart: List<Set<Group>>,
  moves_left: Int,
}

// A try at giving two groups one texture, with no fewer in use than before.
type Attempt { pair: (Group, Group), in_use: Int, moves_left: Int, moved: List<Group> = [] }

// Lets the closest colors share. It adds no clash, and leaves no fewer textures in use.
pub fn share_closest(edit choice: Choice, borders: Borders, palette: Palette) {
  if choice.regions.size > most_regions { return }

  regions = copy choice.regions
  var sharing = Sharing { choice, apart: borders.without_clash(choice), moves_left: moves_in_all }
  var group_of = List.filled_by(choice.textures.size, id => Group(id))
  var failed = Set<(Group, Group)>()
  for (first, second) in closest_first(choice, palette) {
    if sharing.choice.regions.size == sharing.choice.in_use() { break }
    (a, b) = (group_of[first], group_of[second])
    if a == b or failed.has((a, b)) { continue }
    if not sharing.make_way(a, b) {
      failed.extend([(a, b), (b, a)])
      continue
    }

    sharing.join(a, b)
    for region in regions {
      if group_of[region] == b { group_of[region] = a }
    }
  }

  for region in regions {
    choice.give(region, sharing.choice.textures[group_of[region]])
  }
}

// Among equals, pairs that already share go first, so that nothing moves without a reason.
fn closest_first(choice: Choice, palette: Palette) -> List<(RegionId, RegionId)> {
  (regions, textures) = (choice.regions, choice.textures)
  var pairs = List<(RegionId, RegionId)>()
  for index, a in regions {
    for b in regions[index + 1..] { pairs.push((a, b)) }
  }

  pairs.sort_by_int(((a, b)) => 2 * palette.difference(a, b) + Int(textures[a] != textures[b]))
  pairs
}

// Makes two groups that have the same texture into one, which goes by the first.
fn Sharing.join(edit self, a: Group, b: Group) {
  for other in replace(edit @apart[b], Set()) {
    _ = @apart[other].swap_remove(b)
    @apart[other].add(a)
    @apart[a].add(other)
  }

  @choice.leave_out(b)
}

// Gives the two groups the same texture, or else returns false and changes none.
fn Sharing.make_way(edit self, a: Group, b: Group) -> Bool {
  if @choice.textures[a] == @choice.textures[b] { return true }
  if @apart[a].has(b) or @moves_left == 0 { return false }

  allowed = min(moves_for_a_pair, @moves_left)
  var attempt = Attempt { pair: (a, b), in_use: @choice.in_use(), moves_left: allowed }
  is_done = @try_move(edit attempt, a, @choice.textures[a]) or @try_others(edit attempt, a)
  @moves_left -= allowed - attempt.moves_left
  is_done
}

// Moves a group and then whatever that calls for, or else returns false and takes it all back.
fn Sharing.try_move(edit self, edit attempt: Attempt, group: Group, texture: TextureId) -> Bool {
  if attempt.moves_left == 0 { return false }
  attempt.moves_left -= 1
  if attempt.moved.any(other => @choice.feels_like(texture, other) and @apart[group].has(other)) {
    return false
  }

  before = @choice.textures[group]
  @choice.give(group, texture)
  attempt.moved.push(group)
  if @settle(edit attempt) { return true }
  _ = attempt.moved.pop()
  @choice.give(group, before)
  false
}

// Tries each texture but the group's own, with the least used first.
fn Sharing.try_others(edit self, edit attempt: Attempt, group: Group) -> Bool {
  for texture in @choice.all_textures().sorted_by(id => @choice.users[id]) {
    if texture != @choice.textures[group] and @try_move(edit attempt, group, texture) {
      return true
    }
  }

  false
}

// Makes the next move that's called for. No group is moved twice.
fn Sharing.settle(edit self, edit attempt: Attempt) -> Bool {
  (a, b) = attempt.pair
  if not attempt.moved.has(b) { return @try_move(edit attempt, b, @choice.textures[a]) }
  if @find_clash(attempt.moved) is some(group) { return @try_others(edit attempt, group) }
  if @choice.in_use() >= attempt.in_use { return true }

  // A texture has fallen out of use. A group that shares its own is the likeliest to take one.
  for group in @choice.regions.sorted_by(group => -@choice.users[@choice.textures[group]]) {
    if attempt.moves_left == 0 { break }
    if attempt.moved.has(group) { continue }
    for texture in 0..@choice.texture_count() {
      if @choice.users[texture] == 0 and @try_move(edit attempt, group, texture) { return true }
    }
  }

  false
}

// A group that feels like a neighbor which was moved.
fn Sharing.find_clash(self, moved: [Group]) -> Group? {
  for group in reverse moved {
    for other in @apart[group] {
      if @choice.feels_like(@choice.textures[group], other) { return other }
    }
  }

  none
}
