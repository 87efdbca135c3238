// The teacher's page.
import ./bracket { distinct_brackets }
import ./diagram
import ./grid
import ./page { Page, Section }
import ./puzzle { Puzzle }
import ./sites

pub fn key(puzzle: Puzzle) -> Page {
  swarm = puzzle.swarm
  brackets = distinct_brackets(swarm.sites())

  Page {
    title: "Key: Rig the Order of Voting",
    subtitle: "None of the {swarm.bee_count()} bees ever changes its mind. Only the order of the votes changes.",
    banner: "The {sites.name(puzzle.outsider)} wins just 1 of the {brackets.size} brackets.",
    banner_note: "An answer is right if it has the same contests in the same rounds, whichever side each is written on.",
    sections: [
      Section {
        heading: "The answer",
        hint: "Under each site is the number of bees that vote for it in that contest.",
        figure: diagram.played(swarm, puzzle.answer),
      },
      Section {
        heading: "Every tally",
        hint: "Votes for the row's site, then the column's. The row's wins are in bold.",
        figure: grid.complete(swarm),
      },
      Section {
        heading: "The same bees, in another order",
        hint: "Now the {sites.name(puzzle.favorite)} wins. It has the most first choices, with {swarm.first_choices(puzzle.favorite)}.",
        figure: diagram.played(swarm, puzzle.other_order),
      },
    ],
  }
}
