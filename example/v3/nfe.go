// Package v3 is a cut-down invoice layout, loosely modeled on the NF-e.
package v3

type NFe struct {
	Ide    Ide       `xml:"ide"`
	Emit   Emitente  `xml:"emit"`
	Dest   *Cliente  `xml:"dest"`
	Det    []Item    `xml:"det"`
	Pag    Pagamento `xml:"pag"`
	IndPag *int      `xml:"indPag"`
}

type Ide struct {
	NNF   int64  `xml:"nNF"`
	Serie *int   `xml:"serie"`
	DEmi  string `xml:"dEmi"`
}

type Emitente struct {
	CNPJ       string `xml:"CNPJ"`
	XNome      string `xml:"xNome"`
	Logradouro string `xml:"xLgr"`
	CEP        string `xml:"CEP"`
}

type Cliente struct {
	Nome     string `xml:"xNome"`
	Cobranca Contato
	Entrega  Contato
}

type Contato struct {
	Email string
}

type Item struct {
	XProd string  `xml:"xProd"`
	CFOP  int     `xml:"CFOP"`
	Peso  float64 `xml:"peso"`
}

type Pagamento struct {
	Centavos int32 `xml:"vPag"`
}
