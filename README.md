# Songs Before the News

An HTTP service on Postgres that finds up to four songs to fill the gap before a bulletin.
