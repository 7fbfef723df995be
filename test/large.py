#!/usr/bin/env python3
# Runs the built program on four large books, each of which has a function below. Between them, they
# take every command through years of sheets, and as many people as a command line holds.
import datetime, json, os, re, subprocess, time

BOATS, DAYS = 30, 3000
DATES = [str(datetime.date(2010, 1, 1) + datetime.timedelta(day)) for day in range(DAYS)]
FIRST_DAY, LAST_DAY = DATES[0], DATES[-1]

CREW = [dict(name=f"Fisher {n}", parts="1") for n in range(10)]
AGREEMENT = dict(fuel="100%", food="100%", recovery="25%", net="1/3", engine="1 part",
                 canoe="1 part", coin=25)
ALL_TO_THE_CREW = ["--net", "0%", "--engine", "0%", "--canoe", "0%", "--recovery", "0%"]
NO_COSTS = ["--fuel", "0", "--food", "0"]


def run(*arguments, refusal=None, warning=None):
    start = time.monotonic()
    done = subprocess.run([os.environ["PROGRAM"], *arguments], capture_output=True, text=True)
    warned = f"catchshare: warning: {warning}\n" if warning else ""
    expected = (1, f"catchshare: {refusal}\n") if refusal else (0, warned)
    assert (done.returncode, done.stderr) == expected, (arguments[:2], done.stderr)
    print(f"{' '.join(arguments[:2])}: {time.monotonic() - start:.2f} s")
    return done.stdout


def amount(printed, words):
    [line] = [line for line in printed.splitlines() if line.strip().startswith(words)]
    return int(line.split("..")[-1].strip(". F").replace(" ", ""))


def number_of(printed):
    return re.match(r"Sheet (\d+):", printed)[1]


def twins(typed, other):
    return f"{typed} looks like {other}; spell them the same, or tell them apart by another name"


class Book:
    """Writes a new catch.book directly, since entering this many sheets would take hours."""

    def __enter__(self):
        self.file, self.sheets = open("catch.book", "w"), 0
        return self

    def __exit__(self, *_):
        self.file.close()

    def enter(self, boat, **action):
        """Adds a line, and returns the number of its sheet."""
        self.sheets += 1
        print(json.dumps(dict(sheet=self.sheets, boat=boat, action=action)), file=self.file)
        return self.sheets

    def start_boats(self, count):
        boats = [f"Boat {n}" for n in range(count)]
        for boat in boats:
            self.enter(boat, agreement=dict(date=FIRST_DAY, agreement=AGREEMENT))
        return boats

    def trip(self, boat, date, fuel=0, food=0, cash=0, credit=0, **others):
        """Fatou pays on the spot, and Awa later."""
        return self.enter(boat, trip=dict(
            date=date, crew=CREW, fuel=fuel, food=food, other_costs=[],
            cash=[dict(name="Fatou", amount=cash)] if cash else [],
            credit=[dict(name="Awa", amount=credit)] if credit else [], **others))


def book_of_a_large_cooperative():
    """Every boat sails every day. One trip in three is bad, and Awa owes 1 000 F on each other."""
    last_credit = {}
    with Book() as book:
        boats = book.start_boats(BOATS)
        for day, date in enumerate(DATES):
            for boat in boats:
                if day % 3 == 0:
                    book.trip(boat, date, fuel=40000, food=5000, cash=10000)
                else:
                    last_credit[boat] = book.trip(boat, date, fuel=40000, food=5000, cash=90000,
                                                  credit=60000)
                    book.enter(boat, payment=dict(date=date, buyer="Awa", amount=59000))

    owed = DAYS * 2 // 3 * 1000
    assert amount(run("status", "Boat 7"), "Expected from buyers") == owed
    assert run("status").count("all trips together") == BOATS
    assert len(run("history").splitlines()) == book.sheets

    # One payment settles all of a boat's trips, and is then canceled.
    paid = run("pay", "Boat 7", "Awa", str(owed))
    assert amount(paid, "Expected from buyers") == 0 and int(number_of(paid)) == book.sheets + 1
    assert run("sheet", number_of(paid)) == paid
    spent = run("upkeep", "Boat 7", "--dry-run")
    assert amount(spent, "Spent on upkeep") == amount(paid, "Remainders in the box") > 0
    assert amount(run("cancel", "Boat 7", number_of(paid)), "Expected from buyers") == owed

    # A twin is found among all of the boats, and a write-off among all of a boat's trips.
    run("agree", "Bôat 29", *ALL_TO_THE_CREW, refusal=twins("Bôat 29", "Boat 29"))
    trip = last_credit["Boat 29"]
    run("write-off", "Boat 29", "Awa", "--trip", str(trip))
    run("pay", "Boat 29", "Awa", "1", "--date", LAST_DAY,
        refusal=f"Awa's debt for sheet {trip} was written off after {LAST_DAY};"
                " give --trip to say which trip the payment is for")

    # Awa has paid for the older trips, and the latest keep their remainders.
    in_box = amount(run("status", "Boat 8"), "Remainders in the box")
    spent = run("upkeep", "Boat 8")
    kept = amount(spent, "Remainders in the box")
    assert kept > 0 and amount(spent, "Remainders spent") == in_box - kept
    run("upkeep", "Boat 8", "--date", LAST_DAY,
        refusal=f"there are no remainders to spend from trips up to {LAST_DAY};"
                f" {kept} F is kept for trips that buyers still owe for, even if written off")

    sail_with_a_crowd("Boat 7")
    sail_with_the_most_parts("Ark")


def sail_with_a_crowd(boat):
    """20,000 hands share nearly the most that a boat can add up."""
    hands = [f"Hand ({n})" for n in range(20000)]
    crew = [word for hand in hands for word in ("--crew", hand)]
    last, twin = "Hand (19999)", "Hànd (19999)"

    run("agree", boat, *ALL_TO_THE_CREW)
    catch = 9 * 10**18
    landed = run("trip", boat, *crew, *NO_COSTS, "--cash", f"Fatou={catch}", "--credit", "Awa=5")
    share = catch // len(hands)
    assert amount(landed, f"{last}, 1 part") == share
    assert amount(run("write-off", boat, "Awa", "--trip", number_of(landed)), "No longer") == 5

    # A twin is found among all of those names.
    run("trip", boat, *crew, "--crew", twin, *NO_COSTS, refusal=twins(twin, last))
    run("advance", boat, twin, "1", refusal=twins(twin, last))

    # Every one of them is away, and the last has an advance, which takes half of his share.
    run("advance", boat, last, str(10**17))
    away = [word for hand in hands for word in ("--away", hand)]
    landed = run("trip", boat, *crew, *away, *NO_COSTS, "--cash", f"Fatou={10**17}")
    half = 10**17 // len(hands) // 2
    assert landed.count("Shares of") == len(hands)
    assert amount(landed, "Held for fishers") == 10**17 - half
    assert run("status", boat).count("Held for Hand") == len(hands)
    run("hand-over", boat, last, str(half))
    run("repay", boat, last, str(10**17 - half))
    assert amount(run("account", boat, last), "Handed over") == share + half


def sail_with_the_most_parts(boat):
    """With the finest portions, 92,234 people with 1000 parts each are one too many to add up."""
    run("agree", boat, "--net", "0.1%", "--engine", "0.1%", "--canoe", "0.1%", "--recovery", "0%")
    one_too_many, *hands = [f"h{n}:1000" for n in range(92234)]
    lists = [",".join(hands[n:n + 5000]) for n in range(0, len(hands), 5000)]
    crew = [word for listed in lists for word in ("--crew", listed)]
    trip = ["trip", boat, *NO_COSTS, "--cash", f"Fatou={10**18}", *crew]
    run(*trip, "--crew", one_too_many, refusal="there are too many parts to add up")
    assert amount(run(*trip), "h1, 1000 parts") == 997 * 10**15 // len(hands)


def book_of_daily_advances():
    """Each of one boat's fishers borrows every day, and more than his shares repay."""
    with Book() as book:
        [boat] = book.start_boats(1)
        for date in DATES:
            for hand in CREW:
                book.enter(boat, advance=dict(date=date, fisher=hand["name"], amount=10000))
            book.trip(boat, date, cash=18000, credit=18000, away=["Fisher 3"])

    # Each share is 1 000 F, on the day and late, and half of it repays advances.
    assert amount(run("pay", boat, "Awa", str(DAYS * 18000)), "Repaid to the owner") == DAYS * 5000
    handed = run("hand-over", boat, "Fisher 3", str(DAYS * 500))
    assert amount(handed, "Fisher 3 has to repay") == DAYS * 9000
    run("repay", boat, "Fisher 3", str(DAYS * 9000))
    assert amount(run("account", boat, "Fisher 3"), "Still to repay") == 0
    assert amount(run("status"), "Advances to be repaid") == (len(CREW) - 1) * DAYS * 9000


def book_of_daily_upkeep():
    """Every boat spends each day's remainder of 7 F, but for the last day's."""
    with Book() as book:
        boats = book.start_boats(BOATS)
        for date in DATES:
            for boat in boats:
                book.trip(boat, date, cash=18007)
                if date != LAST_DAY:
                    book.enter(boat, upkeep=dict(date=date))

    spent = run("upkeep", "Boat 7")
    assert amount(spent, "Remainders spent") == 7 and amount(spent, "Spent on upkeep") == DAYS * 7
    assert int(number_of(spent)) == book.sheets + 1 and run("sheet", number_of(spent)) == spent
    assert amount(run("cancel", "Boat 7", number_of(spent)), "Remainders in the box") == 7
    assert run("status").count("Spent on upkeep") == BOATS
    assert run("history").count("upkeep of") == BOATS * (DAYS - 1) + 1


def book_of_daily_agreements_and_write_offs():
    """One boat has a new agreement every day, and a trip whose debt is written off, but for the
    last day's. The debts come to nearly the most that a boat can add up."""
    boat, debt, terms = "Boat 0", 3 * 10**15, dict(AGREEMENT, advances="10%")
    agreement_on = {}
    with Book() as book:
        for date in DATES:
            agreement_on[date] = book.enter(boat, agreement=dict(date=date, agreement=terms))
            trip = book.trip(boat, date, credit=debt)
            if date != LAST_DAY:
                book.enter(boat, write_off=dict(date=date, buyer="Awa", trip=trip))
        cash = dict(date=LAST_DAY, fisher="Fisher 3", amount=5000)
        book.enter(boat, advance=cash)
        repayment = book.enter(boat, repayment=cash)

    assert "The 5 000 F has to go back to Fisher 3.\n" in run("cancel", boat, str(repayment))
    run("pay", boat, "Awa", str(debt),
        warning="Awa still owes 8 997 000 000 000 000 000 F that was written off;"
                " paying a written-off debt needs --trip")
    agree, second_day = ["agree", boat, *ALL_TO_THE_CREW, "--date", FIRST_DAY], DATES[1]
    run(*agree, refusal="the agreement in force on that day lets advances take at most 10%;"
                        " give --advances to keep that portion or to change it")
    run(*agree, "--advances", "10%",
        warning=f"the agreement on sheet {agreement_on[second_day]} takes over from this one"
                f" on {second_day}; if that's a slip, enter the right agreement for that date too")


book_of_a_large_cooperative()
book_of_daily_advances()
book_of_daily_upkeep()
book_of_daily_agreements_and_write_offs()
