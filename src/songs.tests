// These tests run the real server. Songs that are recorded twice are in twins.tests.
import keys
import random
import server/scenarios { anonymous }
import ./scenes { admin, hire, song_body, titles_found, with_server }

with scenarios
with Keys, keys.KeyChecks = scenes.fake_keys()

test "a librarian records a song, and a producer can't" {
  with_server(() => {
    body = song_body("Jailer", ["Aṣa"])
    expect anonymous().post("/songs", body).status() == 401
    expect hire("tunde", :producer).post("/songs", body).status() == 403

    added = hire("bisi", :librarian).post("/songs", body)
    expect added.status() == 201 and added.text_at("artists.0") == "Aṣa"
  })
}

test "a song needs a title, an artist and a language" {
  with_server(() => {
    for body in [
      song_body(" ", ["Asa"]),
      song_body("Jailer", [""]),
      song_body("Jailer", ["Asa"], language: "Yorùbá"),
      `{"title":"Jailer","artists":[],"is_local":true,"language":"english"}`,
    ] {
      expect admin().post("/songs", body).status() == 400
    }
  })
}

test "songs are listed in pages, and found by part of a title" {
  with_server(() => {
    for title in ["Jailer", "Fire on the Mountain", "Bibanke"] { _ = scenes.add_song(title, "Asa") }

    tunde = hire("tunde", :producer)
    next = tunde.get("/songs?limit=2").text_at("next")
    expect tunde.get("/songs?after={next}").text_at("items.0.title") == "Bibanke"

    found = tunde.get("/songs?title=mount")
    expect found.int_at("items.size") == 1 and found.int_at("items.0.id") == 2
    expect titles_found("%").size == 0
    _ = scenes.add_song("100%", "Asa")
    expect titles_found("%").size == 1
    expect tunde.get("/songs/9").status() == 404 and anonymous().get("/songs").status() == 401
  })
}

test "a song is found without typing its title's accents" {
  with_server(() => {
    _ = scenes.add_song("Ọjọ́ Àìkú", "Aṣa")
    expect admin().post("/songs", song_body("Ojo Aiku", ["Asa"])).status() == 409
    expect admin().get("/songs?title=ojo").int_at("items.size") == 1
  })
}

// Each row is one word, and no word is part of another.
const spellings: List<List<Text>> = [
  ["Ọjọ́", "O\u{323}jo\u{323}\u{301}", "OJO"],
  ["Ƴar", "ʼYar", "yar"],
  ["Don't", "DON’T", "dont"],
  ["Ṣé", "ṢÉ", "se"],
  ["100%", "100"],
]

fn spell(edit rng: random.Rng, words: [Int]) -> Text {
  spelled = words.map(word => spellings[word][rng.below(spellings[word].size)])
  spelled.join([" ", "", "-", ", "][rng.below(4)])
}

test "a search finds just the titles that have its words, however each is spelled" (seed: u64) {
  with_server(() => {
    var rng = random.new(seed)
    var titles: List<List<Int>> =
      List.filled_by(4, _ => List.filled_by(2, _ => rng.below(spellings.size)))
    for n, words in titles { _ = scenes.add_song(spell(edit rng, words), "Artist {n}") }

    titles[0].reverse()
    correction = json.object().put("title", spell(edit rng, titles[0])).finish()
    expect admin().patch("/songs/1", correction).status() == 200

    for words in titles {
      expect titles_found(spell(edit rng, words)).size == titles.count(title => title == words)
      expect titles_found(spell(edit rng, words[1..])).size
        == titles.count(title => title.has(words[1]))
    }
  })
}

test "a correction changes only what it names, and can't make a duplicate" {
  with_server(() => {
    path = "/songs/{scenes.add_song("Jailor", "Asa")}"
    _ = scenes.add_song("Bibanke", "Asa")
    expect hire("tunde", :producer).patch(path, `{"title":"Jailer"}`).status() == 403
    expect admin().patch(path, `{"title":"Jailer"}`).status() == 200
    expect admin().patch(path, `{"featured":["Cobhams"]}`).status() == 200
    expect admin().patch(path, `{"title":"bibanke"}`).status() == 409
    expect admin().patch(path, `{"artists":[]}`).status() == 400

    saved = admin().get(path)
    expect saved.text_at("title") == "Jailer" and saved.text_at("featured.0") == "Cobhams"
    expect admin().post("/songs", song_body("Jailer", ["Asa"])).status() == 409
  })
}
