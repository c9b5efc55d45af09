// The tables.
import server/db
import server/db_rules
import server/idempotency_sql

pub type Migrations {}

// At startup the server runs any of these that it hasn't run before. To change a table, add a step
// at the end, and never edit one that has run.
pub Migrations is db.Schema {
  steps = [
    // Another app has another id, so neither starts on the other's database.
    db.app_id("1a8afd6cbd8619f9"),
    idempotency_sql.create_table,
    db.step(
      "create_account",
      """
        create table account (
          id bigserial primary key,
          name text not null,
          role text not null,
          token_hash bytea unique);
        insert into account (name, role) values ('admin', 'staff')
        """,
    ),
    db.step(
      "create_party",
      """
        create table party (
          id bigserial primary key,
          name text not null unique,
          forwarding_days integer not null check (forwarding_days between 0 and 90))
        """,
    ),
    db.step("create_holiday", "create table holiday (day date primary key)"),
    db.step(
      "create_chain",
      """
        create table chain (
          id bigserial primary key,
          ship text not null,
          owner_id bigint not null references party);
        create index chain_by_owner on chain (owner_id);
        create table contract (
          chain_id bigint not null references chain on delete cascade,
          position integer not null check (position >= 0),
          charterer_id bigint not null references party,
          breakdown_days integer not null check (breakdown_days between 0 and 3660),
          fuel_days integer not null check (fuel_days between 0 and 3660),
          minimum numeric(15, 2) not null check (minimum >= 0),
          minimum_is_deductible boolean not null,
          excluded_kinds text[] not null,
          excluded_causes text[] not null,
          primary key (chain_id, position),
          unique (chain_id, charterer_id));
        create index contract_by_charterer on contract (charterer_id)
        """,
    ),

    // A chain's contracts are numbered from 0, which is the owner's, and none is missing.
    db_rules.always(
      "chain_is_whole",
      "chain",
      "(select count(*) = max(position) + 1 from contract where chain_id = chain.id)",
    ),

    // The foreign key waits for the commit, since a chain is corrected by replacing its contracts.
    db.step(
      "create_claim",
      """
        create table claim (
          id bigserial primary key,
          chain_id bigint not null,
          claimant_id bigint not null,
          kind text not null check (kind in ('breakdown', 'fuel')),
          cause text not null,
          amount numeric(15, 2) not null check (amount > 0),
          incident_on date not null,
          filed_on date check (filed_on >= incident_on),
          constraint claimant_is_in_chain foreign key (chain_id, claimant_id)
            references contract (chain_id, charterer_id) deferrable initially deferred);
        create index claim_by_chain on claim (chain_id, id);
        create index unfiled_claim on claim (id) where filed_on is null
        """,
    ),

    // Together with the unique key on a chain's charterers, this keeps a party to one place in it.
    db_rules.always(
      "owner_is_not_a_charterer",
      "chain",
      """
        not exists (select 1 from contract
          where chain_id = chain.id and charterer_id = chain.owner_id)
        """,
    ),

    // The admin's only token is the setting ADMIN_TOKEN.
    db.step(
      "admin_has_no_stored_token",
      """
        update account set token_hash = null where id = 1;
        alter table account add constraint admin_has_no_stored_token
          check (id <> 1 or token_hash is null)
        """,
    ),

    // The years whose latest save said that it had all of their holidays. An older build could drop
    // a holiday and leave its year here, so it must not start.
    db.step("create_complete_year", "create table complete_year (year integer primary key)")
      .block_rollback(),

    // This index and these two rules are no longer in force. They only knew the ordinary space, and
    // the steps from index_party_by_name_key on replace them.
    db.step(
      "index_party_by_name",
      `create index party_by_name on party (lower(btrim(name) collate "C"))`,
    ),
    db_rules.on_insert(
      "new_party_has_own_name",
      "party",
      """
        new.name <> '' and new.name = btrim(new.name) and not exists (select 1 from party other
          where lower(btrim(other.name) collate "C") = lower(new.name collate "C") and other.id <> new.id)
        """,
    ),
    db_rules.on_update(
      "renamed_party_has_own_name",
      "party",
      """
        new.name = old.name or (new.name <> '' and new.name = btrim(new.name) and not exists (select 1 from party other
          where lower(btrim(other.name) collate "C") = lower(new.name collate "C") and other.id <> new.id))
        """,
    ),

    // ADMIN_TOKEN signs in without this row, so the list of accounts would be missing a token.
    db_rules.on_delete("admin_is_never_closed", "account", "old.id <> 1"),

    // `step` is a delivery's number. It counts the contracts up from the claimant's, whose own
    // delivery is `filed_on`. The foreign key keeps three of the claim's columns here, so that the
    // rules below needn't read claims, which would slow every write to one.
    db.step(
      "create_delivery",
      """
        alter table claim add unique (id, chain_id, claimant_id, filed_on);
        create table delivery (
          claim_id bigint not null,
          chain_id bigint not null,
          claimant_id bigint not null,
          filed_on date not null,
          step integer not null check (step >= 1),
          sender_id bigint not null,
          receiver_id bigint not null,
          delivered_on date not null check (delivered_on >= filed_on),
          primary key (claim_id, step),
          foreign key (claim_id, chain_id, claimant_id, filed_on)
            references claim (id, chain_id, claimant_id, filed_on) on update cascade on delete cascade);
        create index delivery_by_chain on delivery (chain_id)
        """,
    ),
    db_rules.always(
      "delivery_is_in_order",
      "delivery",
      """
        step = 1 or exists (select 1 from delivery below where below.claim_id = delivery.claim_id
          and below.step = delivery.step - 1 and below.delivered_on <= delivery.delivered_on)
        """,
    ),

    // A delivery was made under the contract that's `step` places above its claimant's.
    db_rules.always(
      "delivery_follows_chain",
      "delivery",
      """
        exists (select 1 from chain
          join contract lowest on lowest.chain_id = delivery.chain_id and lowest.charterer_id = delivery.claimant_id
          join contract own on own.chain_id = delivery.chain_id and own.charterer_id = delivery.sender_id
          left join contract above on above.chain_id = delivery.chain_id and above.charterer_id = delivery.receiver_id
          where chain.id = delivery.chain_id and own.position = lowest.position - delivery.step
            and (above.position = own.position - 1 or own.position = 0 and chain.owner_id = delivery.receiver_id))
        """,
    ),

    // An older build would report more than a maximum as paid, and drop it when it corrects the
    // chain, so it must not start.
    db.step(
      "add_contract_maximum",
      """
        alter table contract add column maximum numeric(15, 2)
          check (maximum between 0.01 and 1000000000000)
        """,
    ).block_rollback(),
    db_rules.on_update(
      "filed_claim_keeps_its_claimant",
      "claim",
      """
        old.filed_on is null or new.filed_on is null
          or (new.chain_id = old.chain_id and new.claimant_id = old.claimant_id)
        """,
    ),

    // The account that issued this one's token, and all the issuers of the token that it used to do
    // so. An older build would leave those tokens working when it closes one, so it must not start.
    db.step(
      "add_token_issuers",
      "alter table account add column token_issuers bigint[] not null default '\{}'",
    ).block_rollback(),
    db_rules.on_delete(
      "no_token_outlasts_an_issuer",
      "account",
      "not exists (select 1 from account other where old.id = any(other.token_issuers))",
    ),

    // These are today's rules for a party's name. They're only about a name that's new, since older
    // builds allowed twins and blank names, so the index can't be unique. The pattern is a run of
    // Unicode's white space. A rule can only call built-in functions, so each spells it out.
    db.step(
      "index_party_by_name_key",
      """
        create index party_by_name_key on party (lower(btrim(regexp_replace(name,
          e'[\\t-\\r \\u0085\\u00a0\\u1680\\u2000-\\u200a\\u2028\\u2029\\u202f\\u205f\\u3000]+', ' ', 'g')) collate "C"));
        drop index party_by_name
        """,
    ),
    db_rules.on_insert(
      "new_party_has_own_name_key",
      "party",
      """
        exists (select 1 from (select
            e'[\\t-\\r \\u0085\\u00a0\\u1680\\u2000-\\u200a\\u2028\\u2029\\u202f\\u205f\\u3000]+' as run) space
          where new.name <> '' and left(new.name, 1) || right(new.name, 1) !~ space.run
            and not exists (select 1 from party other where other.id <> new.id
              and lower(btrim(regexp_replace(other.name, space.run, ' ', 'g')) collate "C")
                = lower(regexp_replace(new.name, space.run, ' ', 'g') collate "C")))
        """,
    ),
    db_rules.on_update(
      "renamed_party_has_own_name_key",
      "party",
      """
        new.name = old.name or exists (select 1 from (select
            e'[\\t-\\r \\u0085\\u00a0\\u1680\\u2000-\\u200a\\u2028\\u2029\\u202f\\u205f\\u3000]+' as run) space
          where new.name <> '' and left(new.name, 1) || right(new.name, 1) !~ space.run
            and not exists (select 1 from party other where other.id <> new.id
              and lower(btrim(regexp_replace(other.name, space.run, ' ', 'g')) collate "C")
                = lower(regexp_replace(new.name, space.run, ' ', 'g') collate "C")))
        """,
    ),
    db_rules.drop("new_party_has_own_name"),
    db_rules.drop("renamed_party_has_own_name"),
  ]
}
