// The tables. `stet test` checks every statement in the program against them.
import server/db
import server/db_rules
import server/idempotency_sql

pub type Migrations {}

// At startup the server runs any of these that it hasn't run before. To change a table, add a step
// at the end, and never edit one that has run. For a rule that spans rows, such as a total, add a
// step from server/db_rules (`stet doc SQL-RULES.checked`).
pub Migrations is db.Schema {
  steps = [
    // Another app has another id, so neither starts on the other's database. Only change it if you
    // copy this project to begin a new app.
    db.app_id("003da7a0c4ed8c99"),
    idempotency_sql.create_table,
    db.step(
      "create_account",
      """
        create table account (
          id bigserial primary key,
          name text not null,
          role text not null,
          token_hash bytea unique);
        insert into account (name, role) values ('admin', 'admin')
        """,
    ),
    db.step(
      "create_song",
      """
        create table song (
          id bigserial primary key,
          title text not null,
          artists text[] not null check (cardinality(artists) > 0),
          featured text[] not null,
          is_local boolean not null,
          language text not null,
          identity bytea not null,
          constraint song_recorded_once unique (identity))
        """,
    ),
    db.step(
      "create_edit",
      """
        create table edit (
          id bigserial primary key,
          song_id bigint not null references song,
          name text not null,
          seconds int not null check (seconds > 0),
          fade_points int[] not null,
          featured text[] not null,
          suits_mornings boolean not null,
          is_withdrawn boolean not null,
          constraint fades_within_edit
            check (0 < all (fade_points) and seconds >= all (fade_points)));
        create index edit_by_song on edit (song_id, id)
        """,
    ),
    db.step(
      "create_play",
      """
        create table play (
          id bigserial primary key,
          edit_id bigint not null references edit,
          starts_at timestamptz not null,
          seconds int not null check (seconds > 0),
          constraint play_logged_once unique (edit_id, starts_at));
        create index play_by_time on play (starts_at, id)
        """,
    ),
    db.step(
      "create_policy",
      """
        create table policy (
          is_only_row boolean primary key default true check (is_only_row),
          artist_spacing_minutes int not null default 60,
          song_spacing_minutes int not null default 180,
          overlap_seconds int not null default 3,
          target_window_minutes int not null default 180,
          local_percent int not null default 70,
          language_percents jsonb not null default '\{}');
        insert into policy default values
        """,
    ),
    // The server fills this in at startup, so it also catches up on what an older build has
    // written.
    db.step("add_song_title_key", "alter table song add column title_key text not null default ''")
      .ignorable(),
    // This is filled in at startup too. It isn't unique, since twins stay until they're merged.
    db.step(
      "add_song_people_identity",
      """
        alter table song add column people_identity bytea not null default '';
        create index song_by_people_identity on song (people_identity)
        """,
    ).ignorable(),
    db.step(
      "create_booking",
      """
        create table booking (
          id bigserial primary key,
          starts_at timestamptz not null,
          bulletin_at timestamptz not null check (bulletin_at > starts_at),
          overlap_seconds int not null,
          constraint gap_booked_once exclude using gist (tstzrange(starts_at, bulletin_at) with &&));
        create index booking_by_bulletin on booking (bulletin_at, id)
        """,
    ),
    db.step(
      "add_play_booking",
      """
        alter table play add column booking_id bigint references booking on delete set null;
        create index play_by_booking on play (booking_id) where booking_id is not null
        """,
    ),
    // This also stops a build from before bookings, which would delete any play.
    db_rules.on_delete("booked_play_stays", "play", "old.booking_id is null"),
  ]
}
