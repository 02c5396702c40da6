// The part of a sale that a gift copy may show. It has no field that could hold money.
import ./redact { hide_prices }
import ./sale { Quantity, Sale }

pub data GiftItem { name: Text, quantity: Quantity }

// Discounts, tax groups and payments are left out altogether, since even their names say something
// about the price. So is the receipt's footer, which may tell of savings or points.
pub data Gift { shop: Text, header: List<Text>, items: List<GiftItem>, footer: List<Text> }

pub fn Gift.of(sale: Sale) -> Gift {
  Gift {
    shop: hide_prices(sale.shop),
    header: sale.header.map(text => hide_prices(text)),
    items: sale.items.map(item => GiftItem {
      name: hide_prices(item.name),
      quantity: item.quantity,
    }),
    footer: sale.gift_footer.map(text => hide_prices(text)),
  }
}
