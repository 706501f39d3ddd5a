test resemblance {
  "Net Fee", "Net Fee"   => :same_spelling
  "Net Fee", "NET FEE"   => :same_but_case
  "Net Fee", "net_fee"   => :same_symbols
  "Net Fee", "Net Fee %" => :same_words
  "Net Fee", "fee"       => :contained
  "Net Fee", "tax"       => :unrelated
  "%", "$"               => :unrelated
}
