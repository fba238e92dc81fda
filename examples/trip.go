// Package trip decodes a dashboard camera's trip records. It has mistakes for shortrec to find.
package trip

import (
	"encoding/binary"
	"errors"
)

var ErrShort = errors.New("the record stops short")

type Point struct{ Latitude, Longitude int32 }

type Trip struct {
	Started uint32
	Home    Point
	Driver  string
	Speeds  []uint16
}

func point(b []byte) Point {
	return Point{int32(binary.BigEndian.Uint32(b)), int32(binary.BigEndian.Uint32(b[4:]))}
}

func DecodeHeader(b []byte) (trip Trip, err error) {
	if len(b) < 8 {
		return trip, ErrShort
	}
	trip.Started = binary.BigEndian.Uint32(b)
	trip.Home = point(b[4:])
	size := int(b[12])
	trip.Driver = string(b[13 : 13+size])
	return trip, nil
}

func DecodeSpeeds(b []byte) (speeds []uint16, err error) {
	if len(b) < 1 || len(b) < 1+2*int(b[0]) {
		return nil, ErrShort
	}
	count := int(b[0])
	for b = b[1:]; count > 0; count-- {
		speeds = append(speeds, binary.BigEndian.Uint16(b))
		b = b[2:]
	}
	return speeds, nil
}
