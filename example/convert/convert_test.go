package convert

import (
	"reflect"
	"testing"
	"time"

	"example.com/notas/v3"
	"example.com/notas/v4"
)

func invoice() *v3.NFe {
	serie := 2
	return &v3.NFe{
		Ide:  v3.Ide{NNF: 981, Serie: &serie, DEmi: "2026-11-30"},
		Emit: v3.Emitente{CNPJ: "11222333000181", XNome: "Padaria", Logradouro: "Rua A", CEP: "01001000"},
		Dest: &v3.Cliente{Nome: "Ana", Cobranca: v3.Contato{Email: "contas"}, Entrega: v3.Contato{Email: "doca"}},
		Det:  []v3.Item{{XProd: "Pão", CFOP: 5102, Peso: 0.25}, {XProd: "Café", CFOP: 5405, Peso: 1}},
		Pag:  v3.Pagamento{Centavos: 4590},
	}
}

func TestEveryValueArrives(t *testing.T) {
	want := &v4.NFe{
		Identificacao: v4.Identificacao{Numero: 981, Serie: 2, Emissao: time.Date(2026, 11, 30, 0, 0, 0, 0, brasilia)},
		Emitente: v4.Emitente{
			Cnpj:        "11222333000181",
			RazaoSocial: "Padaria",
			Endereco:    v4.Endereco{Logradouro: "Rua A", CEP: "01001000"},
		},
		Destinatario: &v4.Cliente{Nome: "Ana", Email: "contas"},
		Itens:        []v4.Item{{Descricao: "Pão", CFOP: 5102, Peso: 0.25}, {Descricao: "Café", CFOP: 5405, Peso: 1}},
		Pagamentos:   []v4.Pagamento{{Centavos: 4590}},
	}
	if got, err := ConvertNFe(invoice()); err != nil || !reflect.DeepEqual(got, want) {
		t.Errorf("got %+v, %v", got, err)
	}
}

func TestWhatIsMissingStaysMissing(t *testing.T) {
	old := invoice()
	old.Dest, old.Det = nil, nil
	if got, err := ConvertNFe(old); err != nil || got.Destinatario != nil || got.Itens != nil {
		t.Errorf("got %+v, %v", got, err)
	}
	if got, err := ConvertNFe(nil); got != nil || err != nil {
		t.Errorf("got %+v, %v", got, err)
	}
}

func TestAnErrorNamesTheValue(t *testing.T) {
	for want, spoil := range map[string]func(*v3.NFe){
		"Det[1].CFOP: 70000 doesn't fit in uint16": func(n *v3.NFe) { n.Det[1].CFOP = 70000 },
		"Ide.NNF: -1 doesn't fit in uint32":        func(n *v3.NFe) { n.Ide.NNF = -1 },
		"Ide.Serie: is missing":                    func(n *v3.NFe) { n.Ide.Serie = nil },

		`Ide.DEmi: parsing time "2026-02-30": day out of range`: func(n *v3.NFe) { n.Ide.DEmi = "2026-02-30" },
	} {
		old := invoice()
		spoil(old)
		if got, err := ConvertNFe(old); got != nil || err == nil || err.Error() != want {
			t.Errorf("got %+v, %v, but wanted %s", got, err, want)
		}
	}
}
