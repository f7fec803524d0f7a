#!/usr/bin/env python3
"""Asks the built server about hard gaps in libraries of 20,000 songs, and checks each fill."""
import random
import time
from concurrent.futures import ThreadPoolExecutor
from datetime import datetime, timedelta, timezone

from harness import expect, serving, sql

BULLETIN = datetime(2027, 3, 1, 7, tzinfo=timezone.utc)
LANGUAGES = "english pidgin yoruba igbo hausa efik tiv edo kanuri ijaw french".split()
ARTIST_SPACING, SONG_SPACING, OVERLAP = 3600, 7 * 86400, 3
PLAY_COLUMNS = "play (id, edit_id, starts_at, seconds)"
rng = random.Random(1)


def column(value):
    return "{" + ",".join(map(str, value)) + "}" if isinstance(value, list) else str(value)


class Library:
    """Loads 20,000 songs with two edits each, and a week of plays, straight into the database."""

    def __init__(self, name, artist_and_length, rounding=1):
        self.name, self.edits, self.plays = name, {}, []
        songs, edits, plays = [], [], []
        for song in range(1, 20_001):
            artist, length = artist_and_length(song)
            is_local, language = rng.random() < 0.5, rng.choice(LANGUAGES)
            songs.append((song, f"Song {song}", [artist], [], is_local, language, song, "", song))
            for edit in (2 * song, 2 * song + 1):
                cuts = sorted(rng.sample(range(60), 4))
                ends = [(length - cut) // rounding * rounding for cut in cuts]
                guests = [f"artist{rng.randrange(3000)}" for _ in range(rng.randrange(3))]
                suits = rng.random() < 0.9
                self.edits[edit] = (song, {artist, *guests}, ends, suits)
                edits.append((edit, song, "Edit", ends[0], ends[1:], guests, suits, False))

        for start in range(-7 * 86400, -7200, 240):
            edit = rng.choice(range(2, 40_002))
            seconds = self.edits[edit][2][0]
            self.plays.append((edit, start, start + seconds))
            plays.append((-len(plays), edit, BULLETIN + timedelta(seconds=start), seconds))

        script = "delete from play; delete from edit; delete from song; vacuum song, edit, play;\n"
        for table, rows in [("song", songs), ("edit", edits), (PLAY_COLUMNS, plays)]:
            lines = "".join("\t".join(map(column, row)) + "\n" for row in rows)
            script += f"copy {table} from stdin;\n{lines}\\.\n"
        sql(script + "analyze song, edit, play;")

    def log_play(self, edit, ends):
        starts_at = BULLETIN + timedelta(seconds=ends - 60)
        play = {"edit_id": edit, "starts_at": f"{starts_at:%FT%TZ}", "seconds": 60}
        expect(201, "POST", "/plays", play)
        self.plays.append((edit, ends - 60, ends))

    def ask(self, seconds, expected, is_complete=True, opens_with=None):
        query = f"seconds={seconds}" + (f"&opens_with={opens_with}" if opens_with else "")
        began = time.monotonic()
        answer = expect(200, "GET", f"/fills?{query}&limit=50&bulletin_at={BULLETIN:%FT%TZ}")
        fills = answer["fills"]
        print(f"{self.name}, {query}: {len(fills)} fills in {time.monotonic() - began:.2f} s")
        assert (len(fills), answer["is_complete"]) == (expected, is_complete)
        ranks = [(fill["shortfall"], len(fill["songs"])) for fill in fills]
        assert ranks == sorted(ranks)
        for fill in fills:
            self.check(fill["songs"], seconds)
            assert opens_with in (None, fill["songs"][0]["song_id"])
        return fills

    def check(self, songs, gap):
        assert 1 <= len(songs) <= 4
        assert sum(song["seconds"] for song in songs) - OVERLAP * (len(songs) - 1) == gap
        heard = set()
        for song in songs:
            song_id, performers, ends, suits_mornings = self.edits[song["edit_id"]]
            assert suits_mornings and song["seconds"] in ends and not heard & performers
            heard |= performers
            start = (datetime.fromisoformat(song["starts_at"]) - BULLETIN).total_seconds()
            for edit, _, end in self.plays:
                assert self.edits[edit][0] != song_id or start - end >= SONG_SPACING
                assert start - end >= ARTIST_SPACING or not self.edits[edit][1] & performers


def ordinary(song):
    return f"artist{rng.randrange(3000)}", rng.randrange(150, 420)


def one_long_player(song):
    return ("fela", rng.randrange(600, 1500)) if song % 200 == 0 else ordinary(song)


def two_long_players(song):
    return (f"band{song % 400}", rng.randrange(600, 1000)) if song % 200 == 0 else ordinary(song)


def one_short_player(song):
    return ("jingles", rng.randrange(65, 80)) if song % 1000 == 0 else ordinary(song)


def record_the_largest_song():
    names = [chr(0x20000 + n) * 200 for n in range(41)]
    details = {"title": names[0], "artists": names[1:11], "featured": names[11:]}
    song = expect(201, "POST", "/songs", {**details, "is_local": True, "language": "a" * 40})
    details = {"name": names[0], "featured": names[11:], "fade_points": list(range(1, 31))}
    details.update(seconds=7200, suits_mornings=True)
    expect(201, "POST", f"/songs/{song['id']}/edits", details)
    for query in ["seconds=7200", f"seconds=7200&opens_with={song['id']}"]:
        fills = expect(200, "GET", f"/fills?{query}")["fills"]
        assert len(fills[0]["songs"][0]["performers"]) == 70


def run():
    record_the_largest_song()
    expect(204, "PUT", "/policy", {
        "artist_spacing_minutes": ARTIST_SPACING // 60,
        "song_spacing_minutes": SONG_SPACING // 60,
        "overlap_seconds": OVERLAP,
        "target_window_minutes": 180,
        "local_percent": 70,
        "language_percents": {language: 10 for language in LANGUAGES[:10]},
    })

    library = Library("ordinary", ordinary)
    library.ask(30, 0)
    library.ask(7200, 0)
    with ThreadPoolExecutor(3) as producers:
        list(producers.map(lambda seconds: library.ask(seconds, 50), [200, 437, 900, 1600]))

    # No song is offered twice after the promised one.
    fills = library.ask(900, 50, opens_with=1)
    assert len({song["song_id"] for fill in fills for song in fill["songs"][1:]}) == 3 * 50
    library.ask(1600, 0, opens_with=1)

    # Three overlaps fit 901 s when every length is a multiple of 5, but no number fits 903 s.
    library = Library("rounded", ordinary, rounding=5)
    library.ask(901, 50)
    library.ask(903, 0)

    # Fifty minutes would need two long songs.
    library = Library("one artist has the long songs", one_long_player)
    library.ask(2500, 50)
    library.ask(3000, 0)
    for promised in [1, 200]:
        library.ask(2500, 50, opens_with=promised)
        library.ask(3000, 0, opens_with=promised)

    # Both are needed, and two other songs end before either is clear. The search gives up on that.
    library = Library("two artists have the long songs", two_long_players)
    for edit in [400, 800]:
        library.log_play(edit, ends=-1400 - ARTIST_SPACING)
    library.ask(2300, 0, is_complete=False)
    for promised in [1, 200]:
        library.ask(2300, 0, opens_with=promised)

    library = Library("one artist has the short songs", one_short_player)
    for seconds in [150, 250, 330]:
        library.ask(seconds, 50)

    library = Library("three artists", lambda song: (f"band{song % 3}", rng.randrange(150, 420)))
    library.ask(437, 50)
    library.ask(1500, 0)

    library = Library("every length", lambda song: (ordinary(song)[0], rng.randrange(61, 7201)))
    library.ask(7200, 50)
    library.ask(7200, 50, opens_with=1)


with serving():
    run()
