// Starts the server on databases that earlier builds wrote.
import keys
import sql
import server/scenarios { TestClient }
import server/test_db
import ./database { Migrations }
import ./main
import ./shop { adds_name, admin, hire, listed_names, refusal_of, works }

with scenarios
with Keys, keys.KeyChecks = shop.secrets()

type Build = first_release | before_chains | before_seals

// How many migrations it had.
fn Build.step_count(self) -> Int {
  match self {
    :first_release => steps_before("waiting_job_by_setup") + 1  // That index was its last.
    :before_chains => steps_before("issued_under")
    :before_seals => steps_before("token_seal")
  }
}

// How many migrations come before the one that adds this column or index.
fn steps_before(name: Str) -> Int {
  Migrations.steps.find_where(step => step.statement().with_placeholders().contains(name))
    else panic("Some migration adds it.")
}

// The database has that build's tables and these rows. The server runs the other migrations.
fn with_upgrade(build: Build, rows: Sql, scene: fn()) {
  test_db.run(
    main.main,
    Migrations.steps[..build.step_count()],
    settings: ["ADMIN_TOKEN={shop.admin_token}"],
    inserts: [rows],
    scene,
  )
}

// ## Sheets and names

// It can't be mended, since it's final. So a rule that read the stored rows would stop the server.
test "a short run that the first release let be printed doesn't stop an upgrade" {
  rows: Sql = """
    insert into paper (name) values ('Silk');
    insert into customer (name, overrun_limit) values ('Acme', 0);
    insert into sheet (paper_id, ink_ids, slots, spoilage_percent, run_length, is_printed)
      values (1, array[1], 1, 0, 1, true);
    insert into job (customer_id, title, quantity, paper_id, ink_ids, sheet_id, slots)
      values (1, 'Cards', 100, 1, array[1], 1, 1)
    """
  with_upgrade(:first_release, rows, () => {
    expect admin().get("/sheets/1").int_at("jobs.0.overrun") == -99
    expect refusal_of("update sheet set run_length = 100").contains("printed_sheet_is_final")
  })
}

test "look-alikes from before an upgrade stay separate and usable" {
  rows: Sql = """
    insert into paper (name) values ('Silk'), ('silk'), ('Kraft');
    insert into ink (name) values ('Red'), ('Red '), ('RED'), ('Gold');
    insert into customer (name, overrun_limit) values ('Acme', 0);
    insert into job (customer_id, title, quantity, paper_id, ink_ids)
      values (1, 'Cards', 100, 1, array[1, 2]), (1, 'Tags', 100, 2, array[1, 2]);
    insert into sheet (paper_id, ink_ids, slots, spoilage_percent) values (2, array[1, 2], 2, 0)
    """
  with_upgrade(:before_chains, rows, () => {
    for name in ["SILK", "Silk", "silk", "kraft"] { expect not adds_name(admin(), "/papers", name) }
    for name in ["red", "RED", "gold"] { expect not adds_name(admin(), "/inks", name) }
    expect listed_names("/papers") == ["Silk", "silk", "Kraft"]
    expect listed_names("/inks") == ["Red", "Red ", "RED", "Gold"]

    (ann, pat) = (hire("ann", "sales"), hire("pat", "planner"))
    refusal = shop.gang(2, [(1, 1), (2, 1)]).save(pat)
    expect refusal.status() == 422 and refusal.text_at("code") == "mismatch"
    expect shop.job_ids(refusal) == [2]

    expect shop.order(ann, 1, 100, paper_id: 2).status() == 201
    expect shop.regang(1, 1, [(2, 1), (3, 1)]).save(pat).status() == 200
  })
}

// ## Tokens

// In these tests, an earlier build's token for an account is its id, 64 times. It had no seal.
const old_token_hash: Sql = "sha256(repeat(id::text, 64)::bytea)"

fn old_token(id: Int) -> TestClient { shop.with_token("account {id}", "{id}".repeat(64)) }

test "an upgrade ends a token that was issued for account 1, and puts the rest under ADMIN_TOKEN" {
  rows: Sql = """
    insert into account (name, role) values ('a', 'admin'), ('p', 'planner');
    update account set token_hash = {old_token_hash}
    """
  with_upgrade(:before_chains, rows, () => {
    (spare, a, p) = (old_token(1), old_token(2), old_token(3))
    expect works(admin()) and works(a) and works(p)
    expect not works(spare)

    expect admin().delete("/accounts/2/token").status() == 204
    expect works(p) and not works(a)
  })
}

test "an upgrade puts existing tokens under the ADMIN_TOKEN that it first starts with" {
  // A and B are under ADMIN_TOKEN, and A issued P's.
  rows: Sql = """
    insert into account (name, role) values ('a', 'admin'), ('b', 'admin'), ('p', 'planner');
    update account set token_hash = {old_token_hash} where id > 1;
    update account set issued_under = (select token_hash from account where id = 2) where id = 4
    """
  with_upgrade(:before_seals, rows, () => {
    (a, b, p) = (old_token(2), old_token(3), old_token(4))
    expect works(a) and works(b) and works(p)

    expect admin().delete("/accounts/2/token").status() == 204
    expect works(b) and not works(p)

    shop.restart_with("a new value for ADMIN_TOKEN")
    expect not works(b)
  })
}

test "a token that an older build goes on to issue isn't accepted, even after a restart" {
  shop.with_server(() => {
    _ = (hire("ann", "admin"), shop.add_account("eve", "admin"))
    expect refusal_of("update account set token_hash = {old_token_hash} where id > 1") == "saved"
    scenarios.start([])
    for id in [2, 3] { expect not works(old_token(id)) }
  })
}
