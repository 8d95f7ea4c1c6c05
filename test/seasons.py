"""Years with two busy weeks, for the scripts about a sizing's time."""
import random

from service import DAY, START, checkout_and_return

JANUARY, DECEMBER = (6, 13), (340, 347)


def busy_year(count, weeks, program="matlab", longest=8 * 3600):
    """Returns the log of `count` sessions. Of every 22, 3 start in the weeks that begin on those days."""
    rng = random.Random(1)
    events = []
    for number in range(count):
        is_busy = number % 22 < 3
        start = START + (rng.choice(weeks) * DAY + rng.randrange(7 * DAY) if is_busy else rng.randrange(365 * DAY))
        person = rng.randrange(30_000)
        end = start + rng.randrange(longest + 1)
        events += checkout_and_return(number, start, end, f"department{person % 30}",
                                      user=f"user{person}", program=program, handle=str(number))
    return events


def eight_owned(program="matlab"):
    return [{"programs": [program], "seats": 5}] * 8
