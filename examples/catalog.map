// An XML feed with attributes, a lookup and running totals.
feed xml "catalogo" {
  @vendedor: text
  categorias: { categoria: [{ @id: text, #text: text }] }
  produto: [{
    @sku: text
    nome: text
    categoria: text
    preco: { @moeda: text, #text: number }
    estoque: [{ @cidade: text, #text: number }]
    ativo: flag
  }]
}

output {
  seller: @vendedor
  products: [for p in produto if p.ativo: {
    sku: p.@sku
    name: p.nome
    category: first(for c in categorias.categoria if c.@id == p.categoria: c.#text)
    price: { amount: p.preco.#text, currency: p.preco.@moeda ?? "BRL" }
    stock: sum(for e in p.estoque: e.#text)
  }]
  received: count(produto)
}
