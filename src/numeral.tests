fn cents_dash_in(after: Str) -> CentsDash { CentsDash.of(after.char_list()) }

test cents_dash_in {
  ",- €"     => :dash
  ".–"       => :dash
  ":-"       => :dash
  ",-3"      => :dash
  ",— only"  => :em_dash
  ".-3. Mai" => :dash_in_range
  ".—3. Mai" => :absent
  "：-"      => :absent
  ",▲"       => :absent
  "-"        => :absent
}
