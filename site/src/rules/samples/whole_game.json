{"seed":4,"moves":[{"march":[0,95]},{"march":[1,69]},{"march":[1,95]},{"march":[1,69]},{"march":[1,43]},{"march":[0,69]},{"march":[0,43]},{"march":[3,69]},{"march":[3,43]},{"march":[0,69]},{"march":[0,54]},{"march":[3,69]},{"march":[3,54]},{"march":[0,69]},{"march":[0,54]},{"march":[0,69]},{"march":[0,43]},{"march":[0,69]},{"march":[0,95]},{"march":[1,69]},{"march":[1,123]},{"march":[3,69]},{"march":[3,123]},{"march":[4,69]},{"march":[4,123]},{"march":[4,69]},{"march":[4,123]},{"march":[0,69]},{"march":[0,123]},{"march":[0,69]},{"march":[0,92]},{"march":[3,92]},"summer",{"march":[0,95]},{"march":[2,69]},{"march":[2,95]},{"march":[2,69]},{"march":[2,43]},{"march":[0,69]},{"march":[0,43]},{"march":[1,69]},{"march":[1,43]},{"march":[0,69]},{"march":[0,54]},{"march":[2,69]},{"march":[2,54]},{"march":[1,69]},{"march":[1,123]},{"march":[3,69]},{"march":[3,123]},{"march":[2,69]},{"march":[2,123]},{"march":[2,69]},{"march":[2,123]},{"march":[0,69]},{"march":[0,99]},{"march":[3,99]},{"march":[3,99]},{"march":[3,99]},{"march":[3,99]},{"march":[3,69]},{"march":[3,92]},{"march":[0,92]},{"march":[0,92]},{"march":[0,69]},"summer",{"march":[0,95]},{"march":[2,69]},{"march":[2,43]},{"march":[2,69]},{"march":[2,43]},{"march":[2,69]},{"march":[2,54]},{"march":[0,27]},{"march":[1,1]},{"march":[3,27]},{"march":[3,1]},{"march":[5,27]},{"march":[5,92]},{"march":[2,92]},{"march":[2,92]},{"march":[2,27]},{"march":[2,92]},{"march":[2,27]},{"march":[2,54]},{"march":[0,27]},{"march":[0,27]},{"march":[0,27]},{"march":[0,27]},{"march":[0,27]},{"march":[0,27]},{"march":[0,27]},{"march":[0,27]},{"march":[0,27]},{"march":[0,27]},{"march":[0,27]},{"march":[0,27]},{"march":[0,27]},"summer",{"march":[0,95]},{"march":[2,69]},{"march":[2,43]},{"march":[6,69]},{"march":[6,54]},{"march":[2,27]},{"march":[6,1]},{"march":[0,27]},{"march":[0,92]},{"march":[1,92]},{"march":[1,92]},{"march":[1,27]},{"march":[1,92]},{"march":[1,27]},{"march":[1,27]},{"march":[1,27]},{"march":[1,27]},{"march":[1,27]},{"march":[1,27]},{"march":[1,27]},{"march":[1,27]},{"march":[1,27]},{"march":[1,27]},{"march":[1,27]},{"march":[1,27]},{"march":[1,27]},{"march":[1,27]},{"march":[1,27]},{"march":[1,27]},{"march":[1,27]},{"march":[1,27]},{"march":[1,27]},"summer",{"march":[2,95]},{"march":[6,69]},{"march":[6,43]},{"march":[8,69]},{"march":[8,54]},{"march":[10,27]},{"march":[6,1]},{"march":[8,27]},{"march":[8,92]},{"march":[2,27]},{"march":[2,92]},{"march":[2,92]},{"march":[2,92]},{"march":[1,27]},{"march":[1,27]},{"march":[1,27]},{"march":[1,27]},{"march":[1,27]},{"march":[1,27]},{"march":[1,27]},{"march":[1,27]},{"march":[1,27]},{"march":[1,27]},{"march":[1,27]},{"march":[1,27]},{"march":[1,27]},{"march":[1,27]},{"march":[1,27]},{"march":[1,27]},{"march":[1,27]},{"march":[1,27]},{"march":[1,27]},"summer"]}
