{
  "produtos": [
    { "nome": "Rede de Algodão", "variantes": [{ "preco": "189,90" }], "sku": "A" },
    { "variantes": [{ "preco": "0,00" }], "sku": "B" },
    { "nome": "Copo", "variantes": [{ "preco": "12,50" }, { "preco": "15,00" }], "sku": "C" }
  ]
}
