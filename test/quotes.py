"""A year of 75,000 sessions, and offers for its programs, for the scripts about plans."""
import random

from service import checkouts_and_returns, daytime, post_log

PROGRAMS = ["matlab", "stata", "sas"]


def post_sessions():
    rng = random.Random(1)
    starts = [daytime(rng, rng.randrange(30) * 12) for _ in range(75_000)]
    sessions = [
        (start, start + 1 + int(rng.expovariate(1 / 7_200)), f"user{rng.randrange(3_000)}", rng.choice(PROGRAMS))
        for start in starts
    ]
    post_log("north", checkouts_and_returns(sessions, lambda user: f"department{user[-1]}"))


def quoted(programs, counts, seat_price=0):
    return {"programs": programs, "offers": [{"seats": count, "price": count * seat_price} for count in counts]}


def owned_beside(count):
    """Ways to add that many owned licenses, which a replay mustn't have to work through."""
    return {
        "large bundles": [
            {"programs": [f"{license:039}{program:039}" for program in range(1_000)], "seats": 1}
            for license in range(count)
        ],
        "busy licenses for the same programs": [{"programs": PROGRAMS, "seats": 1}] * count,
        "empty licenses for the same programs": [{"programs": PROGRAMS, "seats": 0}] * count,
    }
