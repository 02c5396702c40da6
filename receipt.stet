// Lays out a sale on narrow fixed-width paper, for a checkout program in C.
import ./src/amount { sum_of }
import ./src/bill { Bill }
import ./src/contents { adds_up, receipt_blocks, summary_adds_up }
import ./src/layout { lay_out }
import ./src/page { Columns, Line, amounts_on, is_printable }
import ./src/sale { Price, Problem, Sale }

// What the customer has to pay, which is the total that the receipt will print. Ask for it before
// taking payment, so that the checkout needn't repeat the rounding.
export fn total(sale: Sale) -> Price fails Problem { Bill.of(sale).total.gross }

// The customer's receipt, for paper that's `columns` narrow characters wide.
export fn lines(sale: Sale, columns: Columns) -> List<Line> fails Problem {
  claim if succeeds {
    every line in result { is_printable(line, columns) }
  }

  claim if succeeds {
    adds_up(amounts_on(result)) and summary_adds_up(amounts_on(result))
  }

  claim if succeeds { sum_of(amounts_on(result), :total) == total(sale).units }

  lay_out(receipt_blocks(sale, Bill.of(sale)), columns)
}
