// All that the chair has entered: the versions, their outline and the blocs.
import ./meeting { play }
import ./orders { cannot_win, winning_order }
import ./outline { Move, Outline, has_same_versions, times_listed }
import ./ranking { Ranking }
import ./version { Version }
import ./voting { Bloc, Members }

pub type Plan {
  pub readonly outline: Outline,
  titles: Map<Version, Text>,
  pub readonly blocs: List<Bloc>,
}
  // Each version in the outline has a title, and no other has one.
  claim every version: Version {
    @titles.has(version) == (times_listed(@outline.lines, version) > 0)
  }
  // So a new version can't inherit the supporters of one that had its letter.
  claim every bloc in @blocs { ranks_only_listed(bloc, @outline) }

pub spec fn ranks_only_listed(bloc: Bloc, outline: Outline) -> Bool {
  every version, _ in bloc.ranking.places { times_listed(outline.lines, version) > 0 }
}

pub fn Plan.new() -> Plan { Plan { outline: Outline.new(), titles: Map(), blocs: [] } }

pub fn Plan.title(self, version: Version) -> Str {
  @titles.get(version) else panic("{version} isn't in the plan")
}

// Adds a motion, or an amendment to the row `parent`, under the first letter that's free.
pub fn Plan.add_version(edit self, title: Str, parent: Size? = none) -> Version {
  claim times_listed((old @outline).lines, result) == 0 and @titles.get(result) == title
  claim every other: Version {
    other == result or @titles.get(other) == (old @titles).get(other)
  }

  claim identical(@blocs, old @blocs)

  var version = Version { number: 0 }
  while @titles.has(version) { version.number += 1 }

  @add_lettered(version, title, parent)
  version
}

// Adds a version that already has its letter.
pub fn Plan.add_lettered(edit self, version: Version, title: Str, parent: Size?) {
  proved require times_listed(@outline.lines, version) == 0

  // allow(slow-guard): inserting a line takes a pass over the outline anyway.
  @outline.add(version, parent)
  @titles[version] = title
}

pub fn Plan.retitle(edit self, row: Size, title: Str) {
  @titles[@outline.lines[row].version] = title
}

pub fn Plan.remove_version(edit self, row: Size) {
  // No other version is lost.
  claim every other: Version {
    other == (old @outline).lines[row].version or @titles.get(other) == (old @titles).get(other)
  }

  // Nor is any bloc, or its place for another version.
  claim @blocs.size == (old @blocs).size and every at, bloc in @blocs {
    every other: Version {
      other == (old @outline).lines[row].version
        or bloc.ranking.places.get(other) == (old @blocs)[at].ranking.places.get(other)
    }
  }

  // The next version to get this letter mustn't inherit its supporters.
  claim every bloc in @blocs {
    not bloc.ranking.places.has((old @outline).lines[row].version)
  }

  version = @outline.lines[row].version
  @outline.remove(row)
  _ = @titles.swap_remove(version)
  for edit bloc in @blocs { bloc.ranking.forget(version) }
}

pub fn Plan.move(edit self, row: Size, move: Move) -> Bool {
  claim identical(self, Plan { ..old self, outline: @outline })

  @outline.move(row, move)
}

// Rearranges the outline so that this version wins, and keeps the first motion first. Returns false
// if no such outline would do.
pub fn Plan.arrange_for(edit self, favorite: Version) -> Bool {
  proved require times_listed(@outline.lines, favorite) > 0

  claim identical(self, Plan { ..old self, outline: @outline })
  claim has_same_versions(@outline, old @outline)
  claim @outline.first_motion() == (old @outline).first_motion()
  claim if result {
    play(@outline, @blocs)?.winner == favorite
  } else {
    @outline == old @outline and cannot_win(@blocs, @outline.lines, favorite)
  }

  @outline = winning_order(@outline, @outline.lines[0].version, favorite, @blocs) else return false
  true
}

pub fn Plan.add_bloc(edit self, take bloc: Bloc) {
  proved require ranks_only_listed(bloc, @outline)

  @blocs.push(bloc)
}

pub fn Plan.replace_bloc(edit self, row: Size, take bloc: Bloc) {
  proved require ranks_only_listed(bloc, @outline)

  @blocs[row] = bloc
}

pub fn Plan.remove_bloc(edit self, row: Size) { @blocs.remove(row) }

// A board whose result depends on the order, for a first look at the program.
pub fn Plan.example() -> Plan {
  var plan = Plan.new()
  _ = plan.add_version("Current policy")
  _ = plan.add_version("Pay maintainers")
  _ = plan.add_version("Cap each grant", parent: 1)
  _ = plan.add_version("Match donations")
  _ = plan.add_version("Security work only", parent: 3)
  plan.add_example_bloc("Maintainers", 5, "B > C > D = E > A")
  plan.add_example_bloc("Sponsors", 4, "D > E > A > B > C")
  plan.add_example_bloc("Stewards", 4, "A > C > B > E > D")
  plan.add_example_bloc("Users", 2, "E > D > A = C > B")
  plan
}

fn Plan.add_example_bloc(edit self, name: Str, members: Members, written: Str) {
  ranking = Ranking.parse(written, @outline.versions()) catch error { panic("{error}") }
  @add_bloc(Bloc { name, members, ranking })
}
