// Package v4 is the next revision of the layout in v3.
package v4

import "time"

type NFe struct {
	Identificacao Identificacao `xml:"ide"`
	Emitente      Emitente      `xml:"emit"`
	Destinatario  *Cliente      `xml:"dest"`
	Itens         []Item        `xml:"det"`
	Pagamentos    []Pagamento   `xml:"pag"`
	RespTec       *string       `xml:"infRespTec"`
}

type Identificacao struct {
	Numero  uint32    `xml:"nNF"`
	Serie   int       `xml:"serie"`
	Emissao time.Time `xml:"dhEmi"`
}

type Emitente struct {
	Cnpj        string   `xml:"CNPJ"`
	RazaoSocial string   `xml:"xNome"`
	Endereco    Endereco `xml:"enderEmit"`
}

type Endereco struct {
	Logradouro string `xml:"xLgr"`
	CEP        string `xml:"CEP"`
}

type Cliente struct {
	Nome  string `xml:"xNome"`
	Email string `xml:"email"`
}

type CFOP uint16

type Item struct {
	Descricao string  `xml:"xProd"`
	CFOP      CFOP    `xml:"CFOP"`
	Peso      float32 `xml:"peso"`
}

type Pagamento struct {
	Centavos int64 `xml:"vPag"`
}
