<?xml version="1.0" encoding="UTF-8"?>
<catalogo vendedor="Armazém Nordeste">
  <categorias>
    <categoria id="1">Casa &amp; Jardim</categoria>
    <categoria id="2">Alimentos</categoria>
  </categorias>
  <produto sku="RD-01">
    <nome><![CDATA[Rede de Algodão]]></nome>
    <categoria>1</categoria>
    <preco moeda="USD">35.50</preco>
    <estoque cidade="Recife">4</estoque>
    <estoque cidade="Fortaleza">11</estoque>
    <ativo>true</ativo>
  </produto>
  <produto sku="CJ-02">
    <nome>Castanha de Caju</nome>
    <preco>42.00</preco>
    <ativo>true</ativo>
  </produto>
  <produto sku="RP-03">
    <nome>Rapadura</nome>
    <ativo>false</ativo>
  </produto>
</catalogo>
