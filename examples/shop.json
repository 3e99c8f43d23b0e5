{
  "loja": "Casa do Café",
  "produtos": [
    {
      "nome": "Café Torrado",
      "descricao": "Grãos do Sul de Minas, torra média.",
      "variantes": [{ "sku": "CT-250", "preco": "24,90" }, { "sku": "CT-500", "preco": "0,00" }],
      "marca": "Serra Alta"
    },
    {
      "nome": "Máquina de Espresso",
      "variantes": [{ "sku": "ME-220", "preco": "1.299,00" }]
    }
  ]
}
