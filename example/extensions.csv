extension,owner,email,timeout
201,Ann Lee,ann@example.com,45
202,Bo Diaz,bo@example.com,60
