// The seller sends a product's brand after its variants, and each offer needs it.
feed json {
  loja: text
  produtos: [{
    nome: text
    descricao: text
    variantes: [{ sku: text, preco: comma_number }]
    marca: text
  }]
}

output {
  offers: [for p in produtos for v in p.variantes if v.preco > 0: {
    title: trim((p.marca ?? "") + " " + p.nome)
    sku: v.sku
    cents: v.preco * 100
  }]
  seller: loja
}
