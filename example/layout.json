{
  "files": [
    {
      "name": "members.dat",
      "format": "fixed",
      "starts_with_count": true,
      "key": ["number"],
      "fields": [
        { "name": "number", "kind": "number", "width": 6 },
        { "name": "name", "width": 20 },
        { "name": "joined", "kind": "date", "width": 8 }
      ]
    },
    {
      "name": "dues.dat",
      "format": "separated",
      "separator": "|",
      "fields": [
        { "name": "member", "kind": "number", "refers_to": "members.dat" },
        { "name": "paid", "kind": "date" },
        { "name": "amount", "kind": "amount" }
      ]
    },
    {
      "name": "offices.dat",
      "format": "separated",
      "separator": "|",
      "key": ["office"],
      "fields": [
        { "name": "office" },
        { "name": "holder", "kind": "number", "optional": true, "refers_to": "members.dat" }
      ]
    }
  ]
}
