import ./sites
import ./sizes { GroupCount, fewest_bees, most_bees }

fn expect_good_puzzle(recipe: Recipe) {
  puzzle = invent(recipe)
  swarm = puzzle.swarm
  outsider = puzzle.outsider
  expect swarm.site_count == recipe.site_count
  expect Set.of(swarm.groups.map(group => group.ranking)).size == recipe.group_count
  expect Set.of(swarm.groups.map(group => group.size)).size == recipe.group_count
  expect swarm.groups.all(group => 3 <= group.size <= 15)

  total = swarm.groups.sum(group => Int(group.size))
  if recipe.bee_count is some(bees) { expect total == bees } else { expect total % 2 == 1 }
  for site in swarm.sites() {
    expect swarm.sites().all(rival => 2 * swarm.votes(site, rival) != total)
  }

  favorite = swarm.favorite() else panic("no site leads alone")
  expect swarm.beats(favorite, outsider)
  expect swarm.first_choices(outsider) == swarm.sites().map(site => swarm.first_choices(site)).min()
  expect puzzle.favorite == favorite
  expect brackets_won_by(swarm, favorite, distinct_brackets(swarm.sites())).has(puzzle.other_order)
}

test "there's a puzzle of every size" {
  expect_good_puzzle(Recipe { seed: 1, site_count: each(4..=8), group_count: each(3..=7) })
}

test "any seed gives a puzzle" (seed: Int, group_count: GroupCount) {
  expect_good_puzzle(Recipe { seed, site_count: 6, group_count })
}

test "the fewest and the most bees make a puzzle of every size" {
  group_count: GroupCount = each(3..=7)
  bee_count = each(fewest_bees(group_count), most_bees(group_count))
  expect_good_puzzle(Recipe { seed: 1, site_count: each(4..=8), group_count, bee_count })
}

test "any seed gives a puzzle with any total in the range" (
  seed: Int,
  group_count: GroupCount,
  extra: u8,
) {
  fewest = fewest_bees(group_count)
  bee_count = fewest + extra % (most_bees(group_count) - fewest + 1)
  expect_good_puzzle(Recipe { seed, site_count: 5, group_count, bee_count })
}

test "a total is shared in each way that has a puzzle, and the sizes come in any order" {
  drawn = List.filled_by(200, seed => {
    puzzle = invent(Recipe { seed, site_count: 4, group_count: 3, bee_count: 15 })
    puzzle.swarm.groups.map(group => group.size)
  })

  // With 3, 4 and 8, the largest group would win every vote.
  expect Set.of(drawn.map(sizes => sizes.sorted())).keys().sorted() == [[3, 5, 7], [4, 5, 6]]
  expect Set.of(drawn).size == 12
}

test "a seed repeats its puzzle, and other seeds give others" {
  recipe = Recipe { seed: 0, site_count: 6, group_count: 5 }
  expect invent(recipe).swarm.groups == invent(recipe).swarm.groups

  puzzles = List.filled_by(40, seed => invent(Recipe { ..recipe, seed }))
  expect Set.of(puzzles.map(puzzle => puzzle.swarm.groups)).size == 40
  expect Set.of(puzzles.map(puzzle => puzzle.outsider)).size == 6
}

// Writes the outsider, and then each group's size and ranking, with an initial for each site.
fn summary(seed: Int, site_count: SiteCount, group_count: GroupCount) -> Text {
  summary_of(invent(Recipe { seed, site_count, group_count }))
}

fn summary_with_bees(seed: Int, site_count: SiteCount, group_count: GroupCount, bees: Int) -> Text {
  summary_of(invent(Recipe { seed, site_count, group_count, bee_count: bees }))
}

fn summary_of(puzzle: Puzzle) -> Text {
  ballots = puzzle.swarm.groups.map(group => "{group.size}{initials(group.ranking)}")
  "{initials([puzzle.outsider])}: {ballots.join(" ")}"
}

fn initials(listed: [Site]) -> Text { listed.map(site => sites.name(site)[..1]).join("") }

// These were read from printed sheets. If one changes, a teacher can no longer make the key for a
// sheet that was printed earlier, so mend the search and leave this table as it is.
test summary {
  1, 4, 3                   => "D: 9ADCB 15BDCA 13CBDA"
  1, 4, 4                   => "B: 9ABCD 5DACB 3BDAC 14CBAD"
  1, 4, 5                   => "A: 5BCAD 3ACBD 9CDAB 4DBAC 10DABC"
  1, 4, 6                   => "B: 10DBAC 5BCAD 11DABC 4ABDC 13CDBA 8ACBD"
  1, 4, 7                   => "B: 14DBAC 4ABDC 7BDAC 15ACBD 11CBAD 6CADB 10CBDA"
  1, 5, 3                   => "E: 11CBADE 13BDEAC 7DECAB"
  1, 5, 4                   => "B: 4DBEAC 12CDBAE 10ABCDE 15DEABC"
  1, 5, 5                   => "C: 11DEBCA 12ECBDA 10ADBEC 4CBDAE 6BCADE"
  1, 5, 6                   => "D: 7ABDEC 9BCDEA 12BDACE 14CEDAB 6EABCD 3CABED"
  1, 5, 7                   => "D: 5CDAEB 9BAEDC 15ECDAB 8CDEAB 4AEBDC 7CDABE 3BDCAE"
  1, 6, 3                   => "C: 10FCDABE 14BEFDAC 11ABCEDF"
  1, 6, 4                   => "C: 8BDCAFE 6FBEADC 9BEDAFC 14ACFEBD"
  1, 6, 5                   => "E: 5ABEDCF 6ADBCFE 8CDABEF 4AFEBDC 14BFEDAC"
  1, 6, 6                   => "B: 13FDCEAB 14ABCDEF 7DAECFB 3FCBAED 10EBCAFD 12EAFBCD"
  1, 6, 7                   => "E: 9BDEFAC 6FABECD 3FAEBCD 12CFBDEA 4DECABF 14DCFEAB 5AEDCFB"
  1, 7, 3                   => "F: 13DAEBCGF 14GABFDEC 8BCFEGDA"
  1, 7, 4                   => "C: 8FCGBADE 9DEACFBG 5BFECDAG 7GDFEBAC"
  1, 7, 5                   => "A: 5BDEFGCA 8FGABDCE 11FBGAECD 3BCEGADF 14CEGABDF"
  1, 7, 6                   => "G: 3DEBFCGA 8BEDAFGC 11AGFEDBC 6BDAFECG 10DACGEBF 15FCGEDAB"
  1, 7, 7                   => "C: 4ACDGEFB 11GDCFABE 14BACEGFD 10DFAEBGC 5EGBFADC 12DABGCFE 13EFBADGC"
  1, 8, 3                   => "D: 13GCBDHFAE 12HEBAFGCD 6EDCAHBGF"
  1, 8, 4                   => "G: 3BFADGCEH 13FGCABHDE 4BDFCAEHG 9HCDBFAGE"
  1, 8, 5                   => "B: 12HCBEGDAF 4ECDHBAFG 13DAFBHEGC 7FGHEADBC 5FDGCBEAH"
  1, 8, 6                   => "A: 8CHAGEDFB 12EDBAGCFH 9DHGFEACB 3FDCAGBHE 4FHEGABCD 11FDABHEGC"
  1, 8, 7                   => "G: 15FDGHCBAE 6FCDEGABH 14DHBFACGE 4EHDCGFBA 9CGAHEBFD 10AGFHCDBE 13BCAFGDEH"
  0, 6, 5                   => "E: 5BDACFE 9FBEACD 13AEDFCB 7CBFADE 3BCEADF"
  7, 8, 7                   => "A: 6DGAHBCEF 14BDFGHEAC 10GCDHEFAB 11HAEBDGCF 4FHACEDBG 15EFHGACBD 7FCAHBGDE"
  999999, 6, 5              => "E: 8DAEFBC 6ADFBEC 4CABDFE 13BDEFCA 10FCBAED"
  4294967296, 6, 5          => "D: 6CEFBAD 14ADBCFE 8BFCAED 10CEADBF 3ECADFB"
  9223372036854775807, 6, 5 => "C: 6AFDCBE 5BECAFD 11FCDABE 14DEACFB 7AEDBCF"
}

// Sheets made with --bees need their keys too, so leave this table as it is.
test summary_with_bees {
  7, 6, 5, 27                   => "E: 9ACDBFE 4BFCAED 6BEADFC 3FDBAEC 5FECBDA"
  2, 5, 5, 25                   => "D: 6CBDEA 7ACDEB 5EDBAC 4ABCED 3CEADB"
  7, 8, 3, 13                   => "E: 4GABHCDEF 3BEDFGHCA 6CDHEABFG"
  1, 4, 6, 75                   => "A: 15BADC 13CADB 10ABCD 14CBAD 12DCAB 11DACB"
  0, 4, 3, 12                   => "A: 5DABC 3CABD 4BDAC"
  1, 8, 4, 18                   => "D: 6GFEBHADC 3FEADHBCG 4HEADBGFC 5FCDBEHGA"
  1, 7, 4, 54                   => "F: 12DFGABEC 15ACEBFDG 14CBDFGAE 13GAFDCEB"
  1, 6, 5, 30                   => "A: 6FCEADB 8CAEBFD 5DEBCAF 7FBADCE 4BFDAEC"
  1, 8, 7, 84                   => "C: 12EHCBFADG 11DBGCAHFE 14DHFGCAEB 9EBCHADGF 13GHFADEBC 10AFBCGEHD 15EBGCHADF"
  9223372036854775807, 6, 7, 62 => "A: 15CDAEFB 7DECFBA 9EDAFCB 11BAECDF 4CFDAEB 6FBECDA 10FCDBAE"
}
