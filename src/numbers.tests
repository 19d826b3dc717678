test range_check {
  :int16, :int32  => RangeCheck { low: false, high: false }
  :int32, :int    => RangeCheck { low: false, high: false }
  :int, :int32    => RangeCheck { low: true, high: true }
  :int64, :int    => RangeCheck { low: true, high: true }
  :int8, :uint64  => RangeCheck { low: true, high: false }
  :uint32, :int   => RangeCheck { low: false, high: true }
  :uint32, :int64 => RangeCheck { low: false, high: false }
}

expect Float.float64.holds_every(:uint32) and not Float.float64.holds_every(:int)
expect Float.float32.holds_every(:int16) and not Float.float32.holds_every(:int32)
