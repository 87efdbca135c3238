// The teacher's page.
import ./grid
import ./page { Page, Section }
import ./puzzle { Puzzle }
import ./sites
import ./bracket { distinct_brackets }

pub fn key(puzzle: Puzzle) -> Page {
  swarm = puzzle.swarm
  brackets = distinct_brackets(swarm.sites())
  Page {
    title: "Key: Rig the Order of Voting",
    subtitle: "None of the {swarm.bee_count()} bees ever changes its mind. Only the order of the votes changes.",
    banner: "The {sites.name(puzzle.outsider)} wins just 1 of the {brackets.size} brackets.",
    banner_note: "An answer is right if it has the same contests in the same rounds, whichever side each is written on.",
    sections: [
      Section {
        heading: "Every tally",
        hint: "Votes for the row's site, then for the column's. The row's wins are in bold.",
        figure: grid.complete(swarm),
      },
    ],
  }
}
