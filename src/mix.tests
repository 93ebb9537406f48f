import ./passes { any_time }
import ./samples { at_least, dap, pass, potash, product, tsp, urea }
import ./units { show }

// A bar comes between one pass and the next.
fn rates(
  products: Products,
  needs: [(Text, Need)],
  caps: [(Text, Figure)] = [],
  passes: [Pass] = any_time,
) -> Text {
  doses = choose(products, passes, Map.of_pairs(needs), Map.of_pairs(caps))
  List
    .filled_by(passes.size, at => doses.filter(dose => dose.pass == at).map(described).join(", "))
    .join(" | ")
}

fn described(dose: Dose) -> Text {
  sized = "{dose.product.name} {show(dose.rate)}"
  bound = dose.cut_by else return sized
  "{sized} ({bound.kind.word()} {bound.nutrient})"
}

test "a rate of 100 or more is rounded up to a whole pound" {
  expect rates([urea()], [("N", 46)]) == "Urea 100"
  expect rates([urea()], [("N", 46.0001)]) == "Urea 101"
}

test "a smaller rate is rounded up to a tenth, and under 10 to a hundredth" {
  expect rates([urea()], [("N", 45.9999)]) == "Urea 100"
  expect rates([urea()], [("N", 45.95)]) == "Urea 99.9"
  expect rates([urea()], [("N", 4.6001)]) == "Urea 10.1"
  expect rates([urea()], [("N", 4.6)]) == "Urea 10"
  expect rates([urea()], [("N", 4.595)]) == "Urea 9.99"
  expect rates([urea()], [("N", 0.0001)]) == "Urea 0.01"
}

test "the step goes by what the earlier products leave of the need" {
  expect rates([dap(), urea()], [("N", 19), ("P", 46)]) == "DAP 100, Urea 2.18"
}

test "nothing is chosen for a need that's met" {
  expect rates([urea(), potash()], [("N", 0), ("K", 60)]) == "Potash 100"
  expect rates([dap(), urea()], [("N", 18), ("P", 46)]) == "DAP 100"
}

test "the nitrogen in a blend counts, wherever urea is listed" {
  expect rates([dap(), urea()], [("N", 64), ("P", 46)]) == "DAP 100, Urea 100"
  expect rates([urea(), dap()], [("N", 64), ("P", 46)]) == "DAP 100, Urea 100"
  expect rates([urea(), dap()], [("N", 64), ("P", 46)], [("N", 64)]) == "DAP 100, Urea 100"
}

test "the first product for a nutrient is preferred" {
  expect rates([dap(), tsp()], [("P", 90)]) == "DAP 196"
  expect rates([tsp(), dap()], [("P", 90)]) == "TSP 200"
}

test "a cap rounds the rate down" {
  expect rates([urea()], [("N", 150)], [("N", 100)]) == "Urea 217 (cap N)"
  expect rates([urea()], [("N", 150)], [("N", 150)]) == "Urea 326 (cap N)"
  expect rates([urea()], [("N", 150)], [("N", 0)]) == "Urea 0 (cap N)"
}

test "a product is cut to 0 if its cap has no room for one step" {
  expect rates([urea()], [("N", 138)], [("N", 0.02)]) == "Urea 0 (cap N)"
  expect rates([urea()], [("N", 1.38)], [("N", 0.02)]) == "Urea 0.04 (cap N)"
}

test "the next product takes over when another nutrient's cap cuts a blend" {
  expect rates([dap(), tsp()], [("P", 91)], [("N", 18)]) == "DAP 100 (cap N), TSP 100"
  expect rates([dap(), tsp()], [("P", 90)], [("N", 0)]) == "DAP 0 (cap N), TSP 200"
}

test "the tightest cap wins, in either order" {
  expect rates([dap()], [("P", 92)], [("N", 18), ("P", 23)]) == "DAP 50 (cap P)"
  expect rates([dap()], [("P", 92)], [("P", 23), ("N", 18)]) == "DAP 50 (cap P)"
}

test "a second product doesn't fill the sliver that rounding leaves under a cap" {
  weak = product("Weak", [("N", 10)])
  expect rates([urea(), weak], [("N", 150)], [("N", 46.4)]) == "Urea 100 (cap N), Weak 0 (cap N)"
}

test "a second product fills the sliver once it can give a pound" {
  products = [dap(), product("Weak", [("P", 10), ("N", 1)])]
  expect rates(products, [("P", 90)], [("N", 18.1)]) == "DAP 100 (cap N), Weak 10 (cap N)"
  expect rates(products, [("P", 90)], [("N", 18.09)]) == "DAP 100 (cap N), Weak 0 (cap N)"
  expect rates(products, [("P", 90)], [("N", 0.09)]) == "DAP 0 (cap N), Weak 9 (cap N)"
}

test "the sliver is still 1 lb/acre of the nutrient when the steps are finer" {
  products = [dap(), product("Weak", [("P", 30), ("N", 3)])]
  expect rates(products, [("P", 50)], [("N", 18.11)]) == "DAP 100 (cap N), Weak 3.6 (cap N)"
  expect rates(products, [("P", 50)], [("N", 18.1)]) == "DAP 100 (cap N), Weak 0 (cap N)"
}

test "a second product that no cap cuts is used, however little is left to do" {
  weak = product("Weak", [("N", 10)])
  expect rates([urea(), weak], [("N", 150)], [("N", 150)]) == "Urea 326 (cap N), Weak 0.4"
}

test "a second product takes all the room under a different cap" {
  weak = product("Weak", [("P", 10), ("K", 10)])
  products = [dap(), weak]
  expect rates(products, [("P", 90)], [("N", 18), ("K", 1)]) == "DAP 100 (cap N), Weak 10 (cap K)"
  expect rates(products, [("P", 90)], [("N", 18), ("K", 0.99)]) == "DAP 100 (cap N), Weak 9 (cap K)"
  expect rates(products, [("P", 90)], [("N", 0), ("K", 0.99)]) == "DAP 0 (cap N), Weak 9 (cap K)"
}

test "a second product supplies most of a small need, if the cap has room for it" {
  products = [product("Blend", [("B", 1), ("N", 20)]), product("Borate", [("B", 14.3)])]
  expect rates(products, [("B", 1)], [("N", 2), ("B", 1)])
    == "Blend 10 (cap N), Borate 6.29 (cap B)"
}

test "a small rate of the only product is kept" {
  boron = product("Borate", [("B", 20)])
  expect rates([boron], [("B", 1)], [("B", 0.5)]) == "Borate 2.5 (cap B)"
}

test "the largest need fits, even at 0.01%, which a Product allows but the tables refuse" {
  faint = product("Trace", [("P", 0.01), ("N", 100)])
  expect rates([faint, urea()], [("P", 100_000), ("N", 100_000)]) == "Trace 1,000,000,000"
}

test "each pass uses its own products, for what the earlier ones left" {
  passes = [pass("Early", ["DAP"]), pass("Late"), pass("Last")]
  expect rates([urea(), tsp(), dap()], [("N", 64), ("P", 46)], [], passes)
    == "DAP 100 | Urea 100 | "
}

test "an earlier pass doesn't make room for a later one" {
  passes = [pass("Early", ["Urea"]), pass("Late", ["DAP"])]
  expect rates([dap(), urea()], [("N", 46), ("P", 46)], [("N", 46)], passes)
    == "Urea 100 | DAP 0 (cap N)"
}

test "a pass takes its products in the adviser's order, as if there were no others" {
  expect rates([dap(), tsp()], [("P", 46)], [], [pass("Only", ["TSP", "DAP"])]) == "DAP 100"

  // DAP would wait behind TSP, and so behind urea, if the pass allowed TSP.
  expect rates([urea(), tsp(), dap()], [("N", 64), ("P", 46)], [], [pass("Only", ["Urea", "DAP"])])
    == "DAP 100, Urea 100"
}

test "a later pass doesn't fill the sliver under a cap, even with the same product" {
  weak = product("Weak", [("N", 10)])
  expect rates([urea(), weak], [("N", 150)], [("N", 46.4)], [pass("Early", ["Urea"]), pass("Late")])
    == "Urea 100 (cap N) | Urea 0 (cap N), Weak 0 (cap N)"

  // The second try has a finer step, and 0.8 lb of it would fit.
  expect rates([urea()], [("N", 60)], [("N", 46.4)], [pass("Early"), pass("Late")])
    == "Urea 100 (cap N) | Urea 0 (cap N)"
}

test "a limit covers all the products of its own pass, and no other pass" {
  passes = [pass("Early", [], [("N", 41)]), pass("Late", [], [("N", 46)]), pass("Last")]
  expect rates([dap(), urea()], [("N", 133), ("P", 46)], [], passes)
    == "DAP 100, Urea 50 (limit N) | Urea 100 (limit N) | Urea 100"
}

test "a limit is blamed only if it allows fewer steps than the cap" {
  passes = [pass("Only", [], [("N", 46)])]
  expect rates([urea()], [("N", 92)], [("N", 45.99)], passes) == "Urea 99 (cap N)"
  expect rates([urea()], [("N", 92)], [("N", 46.45)], passes) == "Urea 100 (cap N)"
  expect rates([urea()], [("N", 92)], [("N", 46.46)], passes) == "Urea 100 (limit N)"
}

test "the sliver under a limit is left alone only within its pass" {
  products = [urea(), product("Weak", [("N", 10)])]
  passes = [pass("Early", [], [("N", 46.4)]), pass("Late", ["Weak"], [("N", 0.4)])]
  expect rates(products, [("N", 150)], [], passes)
    == "Urea 100 (limit N), Weak 0 (limit N) | Weak 4 (limit N)"
}

test "a cut by a limit doesn't make a sliver under the cap" {
  passes = [pass("Early", [], [("N", 46)]), pass("Late")]
  expect rates([urea()], [("N", 150)], [("N", 46.5)], passes)
    == "Urea 100 (limit N) | Urea 1 (cap N)"
}

test "a pass skips a nutrient if a cut left under 1% of its need" {
  passes = [pass("Early", [], [("N", 99.82)]), pass("Late"), pass("Last")]
  expect rates([urea()], [("N", 100.82)], [], passes) == "Urea 217 (limit N) |  | "

  exact = [pass("Early", [], [("N", 99)]), pass("Late")]
  expect rates([product("Half", [("N", 50)])], [("N", 100)], [], exact)
    == "Half 198 (limit N) | Half 2"
}

test "a crumb that no cut left is spread" {
  passes = [pass("Early", ["DAP"]), pass("Late")]
  expect rates([dap(), urea()], [("N", 18.1), ("P", 46)], [], passes) == "DAP 100 | Urea 0.22"
}

test "a crumb goes by what's left as the pass starts" {
  passes = [pass("Early", ["Urea"], [("N", 46)]), pass("Late")]
  expect rates([dap(), urea()], [("N", 64.1), ("P", 46)], [], passes)
    == "Urea 100 (limit N) | DAP 100, Urea 0.22"
}

test "a pass that skips one nutrient still spreads the others" {
  passes = [pass("Early", ["Urea"], [("N", 46)]), pass("Late")]
  expect rates([urea(), potash()], [("N", 46.1), ("K", 60)], [], passes)
    == "Urea 100 (limit N) | Potash 100"
}

test "a rate that rounds up to half its minimum is raised, and a smaller one is left out" {
  products = [at_least(50, potash())]
  expect rates(products, [("K", 14.94)]) == "Potash 0"
  expect rates(products, [("K", 14.95)]) == "Potash 50"
  expect rates(products, [("K", 30)]) == "Potash 50"
  expect rates(products, [("K", 30.01)]) == "Potash 50.1"
}

test "neither a minimum nor its half is rounded" {
  expect rates([at_least(25.25, dap())], [("P", 9.2)]) == "DAP 25.25"
  expect rates([at_least(10.01, potash())], [("K", 3)]) == "Potash 0"
  expect rates([at_least(10.01, potash())], [("K", 3.001)]) == "Potash 10.01"
}

test "everything in a raised product counts" {
  expect rates([at_least(100, dap()), urea()], [("N", 64), ("P", 30)]) == "DAP 100, Urea 100"
}

test "the next product takes over from one that's left out" {
  expect rates([at_least(100, dap()), tsp()], [("P", 9)]) == "DAP 0, TSP 20"
}

test "leaving a product out isn't a cut, so a later pass goes out for the crumb" {
  products = [dap(), at_least(40, urea()), product("Weak", [("N", 10)])]
  passes = [pass("Early", ["DAP", "Urea"]), pass("Late")]
  expect rates(products, [("N", 18.1), ("P", 46)], [], passes) == "DAP 100, Urea 0 | Urea 0, Weak 1"
}

test "a product that's left out isn't cut, even if its cap is full" {
  expect rates([at_least(50, potash())], [("K", 3)], [("K", 0)]) == "Potash 0"
}

test "a raise never breaks a cap or a limit" {
  products = [at_least(100, dap()), tsp()]
  expect rates(products, [("P", 27)], [("N", 18)]) == "DAP 100"
  expect rates(products, [("P", 27)], [("N", 17.99)]) == "DAP 0 (cap N), TSP 60"
  expect rates(products, [("P", 27)], [], [pass("Only", [], [("P", 45.99)])])
    == "DAP 0 (limit P), TSP 60"
}

test "a cut leaves the minimum or nothing, even if the minimum isn't a whole step" {
  products = [at_least(25.25, potash())]
  expect rates(products, [("K", 90)], [("K", 15.6)]) == "Potash 26 (cap K)"
  expect rates(products, [("K", 90)], [("K", 15.59)]) == "Potash 25.25 (cap K)"
  expect rates(products, [("K", 90)], [("K", 15.15)]) == "Potash 25.25 (cap K)"
  expect rates(products, [("K", 90)], [("K", 15.14)]) == "Potash 0 (cap K)"
}

test "the tightest bound that has no room for a minimum is blamed, and the cap on a tie" {
  products = [at_least(25.25, potash())]
  passes = [pass("Only", [], [("K", 15)])]
  expect rates(products, [("K", 90)], [("K", 15.15)], passes) == "Potash 0 (limit K)"
  expect rates(products, [("K", 90)], [("K", 15.14)], passes) == "Potash 0 (cap K)"
  expect rates([at_least(50, potash())], [("K", 90)], [("K", 20)], passes) == "Potash 0 (limit K)"
}

test "a minimum holds in each pass" {
  passes = [pass("Early", [], [("N", 20)]), pass("Late", [], [("N", 46)]), pass("Last")]
  expect rates([at_least(50, urea())], [("N", 60)], [], passes)
    == "Urea 0 (limit N) | Urea 100 (limit N) | Urea 50"
}

test "the largest minimum fits, with the strongest product" {
  pure = at_least(100_000, product("Pure", [("N", 100)]))
  expect rates([pure], [("N", 50_000)]) == "Pure 100,000"
}
