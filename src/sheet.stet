// The reader's page. It's never given the answer, so it can't show it.
import ./ballots
import ./diagram
import ./grid
import ./page { Page, Section }
import ./sites
import ./swarm { Site, Swarm }

pub fn sheet(swarm: Swarm, outsider: Site) -> Page {
  Page {
    title: "Rig the Order of Voting",
    subtitle: "{swarm.bee_count()} scout bees will choose a nest, two sites at a time. You decide the order of the votes.",
    banner: "Make the {sites.name(outsider)} win.",
    banner_note: "{first_place_support(swarm.first_choices(outsider))}, but exactly one bracket will do it. Swapping a vote's two sides changes nothing.",
    sections: [
      Section {
        heading: "1. Read the ballots",
        hint: "Offered two sites, every bee votes for the one that is higher on its group's ballot.",
        figure: ballots.figure(swarm),
      },
      Section {
        heading: "2. Count the pairings you need",
        hint: "Votes for the row's site, then the column's. One pairing is done for you.",
        figure: grid.worksheet(swarm),
      },
      Section {
        heading: "3. Fill the bracket",
        hint: "Write a different site in each shaded box. The winner of each vote moves down.",
        figure: diagram.empty(swarm.site_count, outsider),
      },
    ],
  }
}

fn first_place_support(bees: Int) -> Text {
  if bees == 0 { "No bee ranks it first" } else { "Just {bees} bees rank it first" }
}
