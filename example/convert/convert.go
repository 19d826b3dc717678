// Package convert upgrades invoices from v3 to v4.
package convert

import (
	"math"
	"time"
)

//go:generate invconv --from ../v3 --to ../v4 --hints hints.txt --out v3_to_v4.go NFe

var brasilia = time.FixedZone("BRT", -3*60*60)

func parseDate(date string) (time.Time, error) {
	return time.ParseInLocation(time.DateOnly, date, brasilia)
}

func roundToGrams(kilos float64) float32 {
	return float32(math.Round(kilos*1000) / 1000)
}
