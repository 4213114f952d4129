// Types that several routes read or send.
import json { Json }
import sql { Row }
import uuid { Uuid }
import server/owned

pub type Name = Text
  where not it.is_blank() and it.char_count() <= 200, "must have 1 to 200 characters"

pub type Prose = Text
  where not it.is_blank() and it.char_count() <= 2000, "must have 1 to 2000 characters"

pub type Verdict = honest_correction | improper | inconclusive
pub Verdict is Json
pub Verdict is Row

// The reply to a request that adds a row.
pub data Added is Json, Row { id: Uuid }

// A list's `after` and `limit`, from the query string.
pub type Paging = owned.Wanted<100>
