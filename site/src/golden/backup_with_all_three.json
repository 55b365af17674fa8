{"current":{"mast":{"sections":[{"height":20,"cost":118400.00},{"height":20,"cost":76250.00},{"height":20,"cost":64800.00},{"height":20,"cost":58300.00},{"height":20,"cost":52150.00},{"height":20,"cost":46100.00}],"tenants":[{"id":1,"name":"TV Horizonte","color":0,"term":{"first":"january","last":"december"}},{"id":2,"name":"Rádio Sabiá FM","color":1,"term":{"first":"january","last":"december"}},{"id":3,"name":"TV Ipê","color":2,"term":{"first":"january","last":"december"}},{"id":4,"name":"Tucano Celular","color":3,"term":{"first":"january","last":"december"}},{"id":5,"name":"Jandaia Móvel","color":4,"term":{"first":"january","last":"december"}},{"id":6,"name":"Rádio do Vale","color":5,"term":{"first":"january","last":"december"}}],"leases":[[1,{"tenant":1,"antenna":{"kind":"television","face":"front","foot":86,"length":12,"area":6.00,"power":20.00}}],[2,{"tenant":1,"antenna":{"kind":"dish","face":"left","foot":22,"length":3,"area":5.00,"power":0.20}}],[3,{"tenant":2,"antenna":{"kind":"radio","face":"left","foot":68,"length":10,"area":2.00,"power":25.00}}],[4,{"tenant":3,"antenna":{"kind":"television","face":"right","foot":62,"length":8,"area":4.00,"power":5.00}}],[5,{"tenant":4,"antenna":{"kind":"phone","face":"left","foot":48,"length":4,"area":3.00,"power":4.00}}],[6,{"tenant":4,"antenna":{"kind":"phone","face":"front","foot":48,"length":4,"area":3.00,"power":4.00}}],[7,{"tenant":4,"antenna":{"kind":"phone","face":"right","foot":48,"length":4,"area":3.00,"power":4.00}}],[8,{"tenant":5,"antenna":{"kind":"phone","face":"right","foot":33,"length":4,"area":3.00,"power":4.00}}],[9,{"tenant":5,"antenna":{"kind":"dish","face":"right","foot":26,"length":3,"area":5.00,"power":0.20}}],[10,{"tenant":6,"antenna":{"kind":"radio","face":"right","foot":9,"length":8,"area":2.00,"power":1.50}}]]},"blend":{"height":50,"wind":30,"power":20}},"newcomer":{"name":"Arara Telecom","antenna":{"kind":"phone","face":"right","foot":104,"length":4,"area":3.00,"power":4.00},"term":{"first":"january","last":"december"},"spread":"all_faces"},"saved":[{"name":"This year's leases","arrangement":{"mast":{"sections":[{"height":20,"cost":118400.00},{"height":20,"cost":76250.00},{"height":20,"cost":64800.00},{"height":20,"cost":58300.00},{"height":20,"cost":52150.00},{"height":20,"cost":46100.00}],"tenants":[{"id":1,"name":"TV Horizonte","color":0,"term":{"first":"january","last":"december"}},{"id":2,"name":"Rádio Sabiá FM","color":1,"term":{"first":"january","last":"december"}},{"id":3,"name":"TV Ipê","color":2,"term":{"first":"january","last":"december"}},{"id":4,"name":"Tucano Celular","color":3,"term":{"first":"january","last":"december"}},{"id":5,"name":"Jandaia Móvel","color":4,"term":{"first":"january","last":"december"}},{"id":6,"name":"Rádio do Vale","color":5,"term":{"first":"january","last":"december"}}],"leases":[[1,{"tenant":1,"antenna":{"kind":"television","face":"front","foot":86,"length":12,"area":6.00,"power":20.00}}],[2,{"tenant":1,"antenna":{"kind":"dish","face":"left","foot":22,"length":3,"area":5.00,"power":0.20}}],[3,{"tenant":2,"antenna":{"kind":"radio","face":"left","foot":68,"length":10,"area":2.00,"power":25.00}}],[4,{"tenant":3,"antenna":{"kind":"television","face":"right","foot":62,"length":8,"area":4.00,"power":5.00}}],[5,{"tenant":4,"antenna":{"kind":"phone","face":"left","foot":48,"length":4,"area":3.00,"power":4.00}}],[6,{"tenant":4,"antenna":{"kind":"phone","face":"front","foot":48,"length":4,"area":3.00,"power":4.00}}],[7,{"tenant":4,"antenna":{"kind":"phone","face":"right","foot":48,"length":4,"area":3.00,"power":4.00}}],[8,{"tenant":5,"antenna":{"kind":"phone","face":"right","foot":33,"length":4,"area":3.00,"power":4.00}}],[9,{"tenant":5,"antenna":{"kind":"dish","face":"right","foot":26,"length":3,"area":5.00,"power":0.20}}],[10,{"tenant":6,"antenna":{"kind":"radio","face":"right","foot":9,"length":8,"area":2.00,"power":1.50}}]]},"blend":{"height":50,"wind":30,"power":20}}},{"name":"By height alone","arrangement":{"mast":{"sections":[{"height":20,"cost":118400.00},{"height":20,"cost":76250.00},{"height":20,"cost":64800.00},{"height":20,"cost":58300.00},{"height":20,"cost":52150.00},{"height":20,"cost":46100.00}],"tenants":[{"id":1,"name":"TV Horizonte","color":0,"term":{"first":"january","last":"december"}},{"id":2,"name":"Rádio Sabiá FM","color":1,"term":{"first":"january","last":"december"}},{"id":3,"name":"TV Ipê","color":2,"term":{"first":"january","last":"december"}},{"id":4,"name":"Tucano Celular","color":3,"term":{"first":"january","last":"december"}},{"id":5,"name":"Jandaia Móvel","color":4,"term":{"first":"january","last":"december"}},{"id":6,"name":"Rádio do Vale","color":5,"term":{"first":"january","last":"december"}}],"leases":[[1,{"tenant":1,"antenna":{"kind":"television","face":"front","foot":86,"length":12,"area":6.00,"power":20.00}}],[2,{"tenant":1,"antenna":{"kind":"dish","face":"left","foot":22,"length":3,"area":5.00,"power":0.20}}],[3,{"tenant":2,"antenna":{"kind":"radio","face":"left","foot":68,"length":10,"area":2.00,"power":25.00}}],[4,{"tenant":3,"antenna":{"kind":"television","face":"right","foot":62,"length":8,"area":4.00,"power":5.00}}],[5,{"tenant":4,"antenna":{"kind":"phone","face":"left","foot":48,"length":4,"area":3.00,"power":4.00}}],[6,{"tenant":4,"antenna":{"kind":"phone","face":"front","foot":48,"length":4,"area":3.00,"power":4.00}}],[7,{"tenant":4,"antenna":{"kind":"phone","face":"right","foot":48,"length":4,"area":3.00,"power":4.00}}],[8,{"tenant":5,"antenna":{"kind":"phone","face":"right","foot":33,"length":4,"area":3.00,"power":4.00}}],[9,{"tenant":5,"antenna":{"kind":"dish","face":"right","foot":26,"length":3,"area":5.00,"power":0.20}}],[10,{"tenant":6,"antenna":{"kind":"radio","face":"right","foot":9,"length":8,"area":2.00,"power":1.50}}]]},"blend":{"height":100,"wind":0,"power":0}}}]}