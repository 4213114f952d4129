// Text is ordered by its bytes, whatever the database's language. The test database goes by bytes
// itself, so these give its columns another order.
import csv
import random
import sql
import server/scenarios
import ./helpers/replies { all_pages, texts_in }
import ./helpers/requests { logged_in, search_path }
import ./helpers/scenes { with_upgraded_server }
import ./model { draw_desk }
import ./search_model { check_all_searches, check_text_orders }

test "names are ordered by their bytes in a database that was in use, in English" with scenarios {
  inserts: [Sql] = [
    `alter table carrier alter name type text collate "en-US-x-icu"`,
    `alter table driver alter name type text collate "en-US-x-icu"`,
    "insert into carrier (name) values ('Acme'), ('de Boer'), ('Zeta')",
    """
      insert into driver (carrier_id, name)
      select id, unnest(array['Zed', 'Émile', 'Adams', 'de Vries']) from carrier where name = 'Acme'
      """,
    `insert into duty_day (carrier_id, driver_id, day, original) select carrier_id, id, '2027-01-04', '[{"start":0,"end":1440,"status":"sleeper"}]' from driver`,
    """
      insert into edit
      select gen_random_uuid(), id, 0, 'Kim', '2027-01-05T09:00:00Z', 'fix', 0, 60, 'off_duty',
        60, 0, 0, 0, 0, 0, 0
      from duty_day
      """,
  ]
  with_upgraded_server(:before_ordering_by_bytes, inserts, () => {
    admin = logged_in("admin")
    by_bytes: List<Text> = ["Adams", "Zed", "de Vries", "Émile"]
    expect csv.rows(admin.get("/edits.csv").body, ',')[1..].map(row => copy row[4]) == by_bytes

    listings: [(Text, Str, List<Text>)] = [
      ("/edits?sort=driver", "driver", by_bytes),
      ("/edits", "driver", by_bytes),
      ("/drivers", "name", by_bytes),
      (search_path("/edits", `driver <= "Zed"`), "driver", ["Adams", "Zed"]),
      ("/carriers", "name", ["Acme", "Zeta", "de Boer"]),
    ]
    for (path, field, names) in listings {
      expect all_pages(admin, path, limit: 1).flat_map(page => texts_in(page, field)) == names
    }
  })
}

// Turkish has a dotless i, and Hawaiian puts vowels first, which reorders statuses and verdicts
// too.
const languages: [Str] = ["en-US", "tr", "haw"]

type DeskSeed = u8 where it < 6

test "lists, searches and sheets are what the model says, whatever the database's language" (
  seed: DeskSeed,
) with scenarios {
  set_time_limit(5m)
  inserts: [Sql] = [
    "create table language as select {languages[seed % 3]}::text || '-x-icu' as name",
    """
      do $$ declare found record; begin
        for found in
          select table_name, column_name from information_schema.columns
          where data_type = 'text'
            and (table_name in ('carrier', 'driver', 'edit', 'finding') or (table_name, column_name) = ('st_member', 'name'))
        loop
          execute format('alter table %I alter %I type text collate %I',
            found.table_name, found.column_name, (select name from language));
        end loop;
      end $$
      """,
  ]

  // A column can't be changed once a rule reads it, so this starts before the first rule.
  with_upgraded_server(:before_database_rules, inserts, () => {
    var rng = random.new(seed)
    model = draw_desk(edit rng)
    for user in model.users() {
      check_text_orders(edit rng, model, user)
      check_all_searches(edit rng, model, user)
      model.check_lists(user)
    }
  })
}
