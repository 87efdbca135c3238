"""Reads a sheet as a pupil would, and solves it by brute force.

It takes the ballots from where their words are printed and the bracket's shape from the lines that
are drawn, and then tries every way to fill that bracket.
"""
import itertools

SVG = "{http://www.w3.org/2000/svg}"
ORDINALS = ["1st", "2nd", "3rd", "4th", "5th", "6th", "7th", "8th"]


def parts(element, name):
    return [group for group in element.iter(SVG + "g") if group.get("class") == name]


def placed_words(element):
    texts = element.iter(SVG + "text")
    return sorted((int(text.get("y")), int(text.get("x")), text.text) for text in texts)


def words(element):
    """The words from top to bottom, and then from left to right."""
    return [word for _, _, word in placed_words(element)]


def ends(line):
    points = [tuple(map(int, point.split(","))) for point in line.get("points").split()]
    return points[0], points[-1]


def frame(element):
    """The left, top, right and bottom of the first box."""
    rect = next(element.iter(SVG + "rect"))
    x, y, width, height = (int(rect.get(name)) for name in ("x", "y", "width", "height"))
    return x, y, x + width, y + height


def outlet(element):
    """The middle of a box's bottom edge, where its line starts."""
    left, _, right, bottom = frame(element)
    return (left + right) // 2, bottom


def words_beside(box, texts):
    """The words of those texts that are level with the box."""
    _, top, _, bottom = frame(box)
    return [text.text for text in texts if top < int(text.get("y")) < bottom]


def read_ballots(page):
    """Each group's size and ranking. A site's rank is the label that's printed beside it."""
    [ballots] = parts(page, "ballots")
    labels = ballots.findall(SVG + "text")
    groups = []
    for card in parts(ballots, "ballot"):
        _, size, *ranking = words(card)
        ranks = {words(chip)[0]: words_beside(chip, labels) for chip in parts(card, "site")}
        assert [ranks[site] for site in ranking] == [[rank] for rank in ORDINALS[: len(labels)]]
        groups.append((int(size.removesuffix(" bees")), ranking))
    return groups


def read_votes(bracket):
    """Each vote as (left box, right box, winner's box), from the first round to the final."""
    box_height = 30
    feeders = {}
    for line in bracket.iter(SVG + "polyline"):
        start, (x, y) = ends(line)
        feeders.setdefault((x, y + box_height), []).append(start)
    votes = [(*sorted(starts), box) for box, starts in feeders.items()]
    return sorted(votes, key=lambda vote: (vote[2][1], vote[2][0]))


def crowned(bracket):
    """The champion's box, and the site in it."""
    [champion] = parts(bracket, "champion")
    [chip] = parts(champion, "site")
    return outlet(chip), words(chip)[0]


class Sheet:
    def __init__(self, page):
        self.ballots = read_ballots(page)
        self.sites = sorted(self.ballots[0][1])
        assert all(sorted(ranking) == self.sites for _, ranking in self.ballots)

        self.tally = {
            (a, b): sum(size for size, ranks in self.ballots if ranks.index(a) < ranks.index(b))
            for a, b in itertools.permutations(self.sites, 2)
        }
        self.first_choices = {
            site: sum(size for size, ranking in self.ballots if ranking[0] == site)
            for site in self.sites
        }
        self.favorite = max(self.sites, key=self.first_choices.get)
        self.bees = sum(size for size, _ in self.ballots)
        [self.outsider] = [site for site in self.sites if f"Make the {site} win." in words(page)]

        [bracket] = parts(page, "bracket")
        assert sorted(words(bracket)) == sorted([self.outsider, "The new nest!"])
        self.votes = read_votes(bracket)
        self.seats = [outlet(seat) for seat in parts(bracket, "seat")]
        assert len(self.seats) == len(self.sites) == len(self.votes) + 1
        assert crowned(bracket) == (self.votes[-1][2], self.outsider)

    def beats(self, a, b):
        return self.tally[a, b] > self.tally[b, a]

    def play(self, seating):
        """Returns the site in each box, the champion, and who met whom on which row."""
        boxes, contests = dict(zip(self.seats, seating)), set()
        for left, right, winner in self.votes:
            a, b = boxes[left], boxes[right]
            boxes[winner] = a if self.beats(a, b) else b
            contests.add((winner[1], min(a, b), max(a, b)))
        return boxes, boxes[winner], frozenset(contests)

    def brackets_won(self):
        won = {site: set() for site in self.sites}
        for seating in itertools.permutations(self.sites):
            _, champion, contests = self.play(seating)
            won[champion].add(contests)
        return won
