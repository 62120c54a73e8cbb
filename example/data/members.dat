3
000001Ann Whitfield       19870412
000002Bob Okafor          19930920
000003Cy Lindqvist        20040301
