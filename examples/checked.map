// A product that's unreadable, or fails a condition, is set aside. The rest are converted.
feed json {
  produtos: [{
    nome: text
    descricao: text
    variantes: [{ preco: comma_number }]
    sku: text
  }]
}

check p in produtos {
  id p.sku
  require has(p.nome) else "no name"
  require all(for v in p.variantes: v.preco > 0) else "free"
  allow 50%
}

output [for p in produtos: { sku: p.sku, name: p.nome, variants: count(p.variantes) }]
