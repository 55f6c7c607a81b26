// The tables, and the rules that the database itself keeps.
import server/db
import server/db_rules
import server/idempotency_sql

pub type Migrations {}

// At startup the server runs any of these that it hasn't run before. To change a table, add a step
// at the end, and never edit one that has run.
pub Migrations is db.Schema {
  steps = [
    // Another app has another id, so neither starts on the other's database.
    db.app_id("6d69a77d8aa7fe56"),
    idempotency_sql.create_table,
    db.step(
      "create_account",
      """
        create table account (
          id bigserial primary key,
          name text not null,
          role text not null,
          token_hash bytea unique);
        insert into account (name, role) values ('admin', 'admin')
        """,
    ),
    db.step(
      "create_ingredient",
      """
        create table ingredient (id bigserial primary key, name text not null unique);
        create table ingredient_part (
          whole text not null references ingredient (name),
          part text not null references ingredient (name),
          primary key (whole, part));
        create index ingredient_by_part on ingredient_part (part)
        """,
    ),
    db.step(
      "create_product",
      """
        create table product (
          id bigserial primary key,
          name text not null,
          category text not null,
          size bigint not null check (size > 0),
          unit text not null,
          price_cents bigint not null check (price_cents >= 0),
          is_for_sale boolean not null,
          longest_shelf_life_days integer not null check (longest_shelf_life_days >= 0),
          first_made_on date,
          last_made_on date check (last_made_on >= first_made_on));
        create index product_by_category on product (category, id)
        """,
    ),
    db.step(
      "create_production_period",
      """
        create table production_period (
          id bigserial primary key,
          product_id bigint not null references product,
          made_from date not null,
          made_through date check (made_through >= made_from),
          shelf_life_days integer not null check (shelf_life_days >= 0),
          ingredients text[] check (cardinality(ingredients) > 0));
        create index period_by_product on production_period (product_id)
        """,
    ),
    db_rules.always(
      "longest_shelf_life_is_longest",
      "product",
      """
        not exists (
          select 1 from production_period period
          where period.product_id = product.id
            and period.shelf_life_days > product.longest_shelf_life_days)
        """,
      message: "No period's shelf life may be over its product's longest_shelf_life_days.",
    ),
    // Days outside a product's own are taken to have made nothing. A period out there shows that
    // they're wrong, and that the unrecorded days beside it would be overlooked.
    db_rules.always(
      "periods_are_within_product_days",
      "product",
      """
        not exists (
          select 1 from production_period period
          where period.product_id = product.id
            and (period.made_from < product.first_made_on
              or coalesce(period.made_through, period.made_from) > product.last_made_on))
        """,
      message: "A period has to lie between its product's first_made_on and last_made_on.",
    ),
    db.step(
      "create_restriction",
      """
        create table restriction (
          shopper_id bigint not null references account,
          ingredient text not null references ingredient (name),
          primary key (shopper_id, ingredient))
        """,
    ),
    db.step(
      "create_order",
      """
        create table grocery_order (
          id bigserial primary key,
          shopper_id bigint not null references account,
          status text not null);
        create index order_by_shopper on grocery_order (shopper_id, id);
        create index order_by_status on grocery_order (status, id);
        create table order_item (
          id bigserial primary key,
          order_id bigint not null references grocery_order,
          product_id bigint not null references product,
          quantity integer not null check (quantity > 0),
          price_cents bigint not null check (price_cents >= 0),
          missing integer not null default 0 check (missing between 0 and quantity),
          unique (order_id, product_id))
        """,
    ),
    db.step(
      "create_substitution",
      """
        create table substitution (
          id bigserial primary key,
          item_id bigint not null references order_item,
          product_id bigint not null references product,
          quantity integer not null check (quantity > 0),
          price_cents bigint not null check (price_cents >= 0),
          printed_date date,
          picked_on date not null);
        create index substitution_by_item on substitution (item_id)
        """,
    ),
    db_rules.always(
      "only_missing_packages_are_replaced",
      "order_item",
      "missing >= (select coalesce(sum(quantity), 0) from substitution where item_id = order_item.id)",
      message: "There would be more substitutes than missing packages.",
    ),
    // A finished order's bill can't change, and nothing gets into its bag after the last check.
    db_rules.on_update(
      "missing_only_while_open",
      "order_item",
      "exists (select 1 from grocery_order where id = new.order_id and status = 'open')",
      message: "That order is finished.",
    ),
    db_rules.on_insert(
      "substitute_only_while_open",
      "substitution",
      """
        exists (
          select 1 from order_item join grocery_order on grocery_order.id = order_item.order_id
          where order_item.id = new.item_id and grocery_order.status = 'open')
        """,
      message: "That order is finished.",
    ),
    db_rules.on_delete(
      "take_out_only_while_open",
      "substitution",
      """
        exists (
          select 1 from order_item join grocery_order on grocery_order.id = order_item.order_id
          where order_item.id = old.item_id and grocery_order.status = 'open')
        """,
      message: "That order is finished.",
    ),
    // No route does what these refuse. Each would change a bill, or get a package past screening.
    db_rules.on_update("substitution_is_final", "substitution", "false"),
    db_rules.on_update(
      "finished_order_is_final",
      "grocery_order",
      "old.status = 'open' and new.shopper_id = old.shopper_id",
    ),
    db_rules.on_update(
      "item_stays_as_ordered",
      "order_item",
      """
        new.order_id = old.order_id and new.product_id = old.product_id
          and new.quantity = old.quantity and new.price_cents = old.price_cents
        """,
    ),
    db_rules.on_insert(
      "add_item_only_while_open",
      "order_item",
      "exists (select 1 from grocery_order where id = new.order_id and status = 'open')",
    ),
    db_rules.on_delete(
      "remove_item_only_while_open",
      "order_item",
      "not exists (select 1 from grocery_order where id = old.order_id and status <> 'open')",
    ),
    db.step(
      "end_open_periods",
      """
        update production_period set made_through = product.last_made_on from product
        where product.id = product_id and made_through is null and product.last_made_on is not null
        """,
    ),
    db_rules.always(
      "no_open_period_after_last_day",
      "product",
      """
        last_made_on is null or not exists (
          select 1 from production_period period
          where period.product_id = product.id and period.made_through is null)
        """,
      message: "A period has to end by its product's last_made_on.",
    ),
    // The rules above would refuse these two fills. They're off only inside each step's
    // transaction, which has the table locked. An older build can't add rows without the new
    // columns.
    db.step(
      "add_item_size",
      """
        alter table order_item
          add column size bigint check (size > 0), add column unit text, disable trigger user;
        update order_item set size = product.size, unit = product.unit
        from product where product.id = product_id;
        alter table order_item
          alter column size set not null, alter column unit set not null, enable trigger user
        """,
    ).block_rollback(),
    db.step(
      "add_substitution_size",
      """
        alter table substitution add column size bigint check (size > 0), disable trigger user;
        update substitution set size = product.size from product where product.id = product_id;
        alter table substitution alter column size set not null, enable trigger user
        """,
    ),
    db_rules.on_update(
      "item_keeps_its_size",
      "order_item",
      "new.size = old.size and new.unit = old.unit",
    ),
    // The orders that are already finished never get this mark, and so keep their bills. An older
    // build doesn't set it either, so the rule stops one that's still serving from finishing more.
    db.step(
      "add_finished_by_amount",
      "alter table grocery_order add column was_finished_by_amount boolean not null default false",
    ).block_rollback(),
    db_rules.on_update(
      "orders_are_finished_by_amount",
      "grocery_order",
      "new.status = 'open' or new.was_finished_by_amount",
    ),
    // The routes refuse what wouldn't fit before this does, so that the refusal has a code.
    db_rules.always(
      "substitutes_fit",
      "order_item",
      """
        missing >= (select coalesce(sum(quantity), 0) from substitution where item_id = order_item.id)
          or (4 * missing >= (select sum(quantity) from substitution where item_id = order_item.id)
            and missing * size
              > (select sum(quantity * size) - min(size) from substitution where item_id = order_item.id))
        """,
      message: "That's more than is needed to replace what's missing.",
    ),
    db_rules.drop("only_missing_packages_are_replaced"),
    // An older build would take no notice of it, and offer short dates.
    db.step(
      "add_min_days_left",
      """
        alter table grocery_order
          add column min_days_left integer not null default 0 check (min_days_left between 0 and 365)
        """,
    ).block_rollback(),
    db_rules.on_update(
      "order_keeps_its_min_days_left",
      "grocery_order",
      "new.min_days_left = old.min_days_left",
    ),
    // The route refuses this first, so that the refusal has a code.
    db_rules.on_insert(
      "substitute_has_days_left",
      "substitution",
      """
        new.printed_date is null or new.printed_date - new.picked_on >= (
          select grocery_order.min_days_left
          from order_item join grocery_order on grocery_order.id = order_item.order_id
          where order_item.id = new.item_id)
        """,
      message: "That has too few days left for this order.",
    ),
    // A decline takes the place of its substitution, and keeps that id. An older build would take
    // no notice of one.
    db.step(
      "create_decline",
      """
        create table decline (
          id bigint primary key,
          item_id bigint not null references order_item,
          product_id bigint not null references product,
          quantity integer not null check (quantity > 0),
          printed_date date,
          is_taken_out boolean not null default false);
        create index decline_by_item on decline (item_id)
        """,
    ).block_rollback(),
    db_rules.on_insert(
      "decline_only_while_open",
      "decline",
      """
        exists (
          select 1 from order_item join grocery_order on grocery_order.id = order_item.order_id
          where order_item.id = new.item_id and grocery_order.status = 'open')
        """,
      message: "That order is finished.",
    ),
    db_rules.on_update("decline_is_only_confirmed", "decline", "new.is_taken_out"),
    // The route refuses this first, so that the refusal has a code.
    db_rules.on_update(
      "declines_come_out_first",
      "grocery_order",
      """
        new.status = 'open' or not exists (
          select 1 from order_item join decline on decline.item_id = order_item.id
          where order_item.order_id = new.id and not decline.is_taken_out)
        """,
    ),
  ]
}
