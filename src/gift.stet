// The part of a sale that a gift copy may show. It has no field that could hold money.
import ./masking { loses_only_numbers }
import ./redact { hide_prices }
import ./sale { Quantity, Sale }

pub data GiftItem { name: Text, quantity: Quantity }

// Discounts, tax groups and payments are left out altogether, since even their names say something
// about the price. So is the receipt's footer, which may tell of savings or points.
pub data Gift { shop: Text, header: List<Text>, items: List<GiftItem>, footer: List<Text> }

// True if the gift has each of the sale's items and texts, with no more than numbers hidden.
pub spec fn Gift.is_for(self, sale: Sale) -> Bool {
  loses_only_numbers(@shop, sale.shop)
    and all_lose_only_numbers(@header, sale.header)
    and all_lose_only_numbers(@footer, sale.gift_footer)
    and @items.size == sale.items.size
    and every at, item in sale.items {
      @items[at].quantity == item.quantity and loses_only_numbers(@items[at].name, item.name)
    }
}

spec fn all_lose_only_numbers(shown: [Text], texts: [Text]) -> Bool {
  shown.size == texts.size and every at, text in texts { loses_only_numbers(shown[at], text) }
}

pub fn Gift.of(sale: Sale) -> Gift {
  claim result.is_for(sale)

  Gift {
    shop: hide_prices(sale.shop),
    header: sale.header.map(text => hide_prices(text)),
    items: sale.items.map(item => GiftItem {
      name: hide_prices(item.name),
      quantity: item.quantity,
    }),
    footer: sale.gift_footer.map(text => hide_prices(text)),
  }
}
