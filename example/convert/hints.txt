# The date got a new name, a new tag and a new type.
pair Identificacao.Emissao = Ide.DEmi via parseDate
require Ide.Serie

# Of a customer's two addresses, v4 keeps the one for billing.
pair Cliente.Email = Cliente.Cobranca.Email

pair Item.Peso = Item.Peso via roundToGrams
drop NFe.IndPag
