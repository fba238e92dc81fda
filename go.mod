module shortrec

go 1.23
