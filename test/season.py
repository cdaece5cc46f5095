#!/usr/bin/env python3
"""Plays whole seasons through pipes, as a person would, and audits the figures that are printed."""
import os
import re
import subprocess
from fractions import Fraction


class Game:
    def __init__(self, seed):
        self.process = subprocess.Popen(
            [os.environ["PROGRAM"], "--seed", str(seed)],
            stdin=subprocess.PIPE, stdout=subprocess.PIPE, text=True)
        self.say("")

    def say(self, command):
        """Returns the reply. A line that isn't a command follows it, to mark where it ends."""
        self.process.stdin.write(f"{command}\nmarker\n")
        self.process.stdin.flush()
        reply = ""
        while (line := self.process.stdout.readline()) and "isn't a command" not in line:
            assert len(line) <= 81, line
            reply += line
        return reply.lstrip("\n")


def money(text):
    return Fraction(text.replace("$", "").replace(",", ""))


def read_offers(page):
    """Returns each film's stars and its shares by week."""
    found = re.findall(r"#(\d+) .*?Critics:\s+(\d).*?You\s+keep\s+([\d/]+)%", page, re.S)
    return {film: (int(stars), [int(n) for n in shares.split("/")]) for film, stars, shares in found}


def audit_preview(page):
    """Checks the cards and the fee against the guests, and returns the guests and the fee."""
    guests = int(re.search(r"Previewed for (\d+) guests", page)[1])
    assert sum(map(int, re.findall(r"\d+", re.search(r"Cards: (.*)", page)[1]))) == guests
    fee = 150 + 3 * guests
    assert f"preview fee of ${fee}.00" in page, page
    return guests, fee


def audit(page, shares, weeks_played, has_preview):
    """Works out the week from its headcounts and the offers' terms, and returns the profit."""
    tickets, takings, showings = {}, {}, 0
    for hour, film, cells in re.findall(r"^ +(\d+):\d\dpm-\S+ *#(\d+)(.*)$", page, re.M):
        if "P" in cells:
            continue
        counts = [int(n) for n in re.findall(r"\d+", cells)]
        price = 6 if int(hour) % 12 < 5 else 9
        tickets[film] = tickets.get(film, 0) + sum(counts)
        takings[film] = takings.get(film, 0) + sum(counts) * price
        showings += len(counts)

    rows = re.findall(r"^  #(\d+) .*?  +(\d+) +(\d+) +\S+ +(\$\S+) +(\d+)% +(\$\S+)$", page, re.M)
    assert {row[0] for row in rows} == set(tickets), page
    kept = 0
    for film, week, sold, gross, cut, share in rows:
        weeks_played[film] = weeks_played.get(film, 0) + 1
        percent = shares[film][min(weeks_played[film], len(shares[film])) - 1]
        assert (int(week), int(sold), int(cut)) == (weeks_played[film], tickets[film], 100 - percent)
        assert (money(gross), money(share)) == (takings[film], Fraction(takings[film] * percent, 100))
        kept += money(share)

    assert ("preview" in page) == has_preview, page
    guests, fee = audit_preview(page) if has_preview else (0, 0)
    snacks, wages, rent = sum(tickets.values()) + guests, 20 * (showings + has_preview), 1400
    profit = kept + snacks - wages - rent - fee
    printed = [money(cell) for cell in re.search(r"to distributors.*\n(.*)", page)[1].split()]
    assert printed == [sum(takings.values()) - kept, kept, snacks, -wages, -rent, profit], page
    return profit


def change_over(game, old, new):
    """Returns whether the new film fits the old one's times, which mustn't move either way."""
    before = game.say("times")
    reply = game.say(f"replace {old} {new}")
    after = game.say("times")
    if reply.startswith("Nothing was changed"):
        assert after == before
        return False

    assert re.match(rf"#{old} .* goes back to", reply) and reply.endswith(after), reply
    row = r"^ +(\S+)-\S+ *#(\d+) +(.*)$"
    assert re.findall(row, after, re.M) == [
        (start, new if film == old else film, days)
        for start, film, days in re.findall(row, before, re.M)], after
    return True


def play(seed, preview_weeks=(), keeps_times=False):
    """Keeps each film for five weeks, and returns how many weeks the cinema lasted."""
    game, cash, on_screen, shares, weeks_played = Game(seed), 5000, {}, {}, {}
    for week in range(1, 21):
        for screen in ["large", "small"]:
            if screen in on_screen and weeks_played[on_screen[screen]] < 5:
                continue
            offers = read_offers(game.say("offers"))
            film = max(offers, key=lambda number: offers[number][0])
            old = on_screen.get(screen)
            on_screen[screen], shares[film] = film, offers[film][1]
            assert game.say(f"book {film}").startswith("Booked")
            if keeps_times and old:
                changeovers.append(change_over(game, old, film))
                if changeovers[-1]:
                    continue
            game.say(f"run {film} {screen}")

        if week in preview_weeks:
            newest = max(read_offers(game.say("offers")), key=int)
            assert "set aside" in game.say(f"preview {newest} large 2:30 sat workers")

        page = game.say("next")
        cash += audit(page, shares, weeks_played, week in preview_weeks)
        assert money(re.search(r"(OF 20|weeks?), with (\S+)", page)[2]) == cash
        assert ("THE END" in page) == (week == 20 or cash < 0)
        if "THE END" in page:
            assert game.process.wait(timeout=10) == 0
            return week


changeovers = []
assert 20 in [play(seed) for seed in range(1, 7)]
assert 20 in [play(seed, preview_weeks=range(2, 20, 5)) for seed in range(1, 7)]
assert 20 in [play(seed, keeps_times=True) for seed in range(1, 7)]
assert set(changeovers) == {True, False}
