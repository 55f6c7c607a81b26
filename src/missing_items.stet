// Reporting an item missing, and reading all that it takes to replace one.
import error
import json { Json }
import sql
import server/db { Tx }
import server/http
import server/verbs { Verbs }
import ./access { OrderParty, Picker, Products }
import ./amounts { Batch, Gap }
import ./billing { Missing }
import ./declines
import ./orders { Item, Order }
import ./products { Product }
import ./restrictions

pub fn add_routes(edit router: http.Router<Text>) {
  router.change("PUT /items/:id/missing", report_missing)
}

data Report is Json { quantity: Missing }

pub fn too_much() -> error.Error {
  error.conflict("That's more than is needed to replace what's missing.", code: "too_much")
}

// This sets the count and doesn't add to it, so a picker who finds the item after all reports 0.
fn report_missing(picker: Picker, edit tx: Tx, id: Int, report: Report) {
  claim if succeeds {
    any orders.find_item(_, _, asked) returned item {
      asked == id and any batches_in(_, _, batches_of) returned batches {
        batches_of == item and amounts.fit(item.size, report.quantity, batches)
      }
    }
  }

  claim before too_much() {
    any orders.find_item(_, _, asked) returned item {
      asked == id and any batches_in(_, _, batches_of) returned batches {
        batches_of == item and not amounts.fit(item.size, report.quantity, batches)
      }
    }
  }

  item = orders.find_item(picker.party(), edit tx, id)
  if report.quantity > item.quantity {
    fail error.with_field(error.bad_request("That's more than were ordered."), "quantity")
  }

  if orders.find_order(picker.party(), edit tx, item.order_id).status is not :open {
    fail error.conflict("That order is finished.")
  }

  batches = batches_in(picker.party(), edit tx, item)
  gap = Gap { size: item.size, missing: report.quantity, batches }
  if not gap.fits() { fail too_much() }

  tx.must_change(
    "update {access.items_to_pick(picker)} set missing = {report.quantity} where id = {id}"
  )
}

fn batches_in(party: OrderParty, edit tx: Tx, item: Item) -> List<Batch> {
  tx.all<Batch>(
    "select quantity, size from {access.substitutions(party)} where item_id = {item.id}"
  )
}

// ## Replacing one

pub data MissingItem {
  item: Item,
  order: Order,
  original: Product,     // What was ordered, as the catalog has it now.
  batches: List<Batch>,  // What's in the bag in its place.
  avoided: Set<Text>,
  barred: Set<Int>,  // The ids of the products that its shopper has declined for it.
}

pub fn MissingItem.gap(self) -> Gap {
  claim result.size == @item.size and result.missing == @item.missing and result.batches == @batches

  Gap { size: @item.size, missing: @item.missing, batches: @batches }
}

// Fails with 409 unless the item has been reported missing, and its order is open.
pub fn find(picker: Picker, edit tx: Tx, id: Int) -> MissingItem {
  claim if succeeds {
    any orders.find_item(_, _, asked) returned item { asked == id and item == result.item }
  }

  claim if succeeds {
    any products.find(_, asked) returned product {
      asked == result.item.product_id.value and product == result.original
    }
  }

  // The order and the restrictions are those of this item.
  claim if succeeds {
    any orders.find_order(_, _, asked) returned order {
      asked == result.item.order_id
        and order == result.order
        and restrictions.were_loaded(order, result.avoided)
    }
  }

  claim if succeeds {
    any declines.barred_products(_, _, asked) returned ids {
      asked == result.item.id and identical(ids, result.barred)
    }
  }

  claim if succeeds { result.item.terms(result.order).pricing is :by_amount }

  claim if succeeds {
    any batches_in(_, _, asked) returned batches {
      asked == result.item and batches == result.batches
    }
  }

  item = orders.find_item(picker.party(), edit tx, id)
  order = orders.find_order(picker.party(), edit tx, item.order_id)
  if order.status is not :open {
    fail error.conflict("That order is finished.", code: "finished")
  }

  if item.missing == 0 {
    fail error.conflict("Report it missing first.", code: "not_missing")
  }

  MissingItem {
    batches: batches_in(picker.party(), edit tx, item),
    original: products.find(edit tx, item.product_id.value),
    avoided: restrictions.ruled_out(picker, edit tx, order),
    barred: declines.barred_products(picker, edit tx, item.id),
    item,
    order,
  }
}

// The products of the same kind, leaving out any that this order's picker has found missing. They
// include those that were declined, so that recording one gets a refusal of its own.
pub fn replacements(picker: Picker, missing: MissingItem) -> sql.Rows<Products> {
  original = missing.original.details.value
  access.products().where("""
    category = {original.category} and unit = {missing.item.unit} and is_for_sale
    and id not in (
      select order_item.product_id from {access.items(picker.party())}
      where order_item.order_id = {missing.item.order_id} and order_item.missing > 0)
    """)
}
