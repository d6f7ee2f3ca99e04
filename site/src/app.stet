import ./screen { Screen }

view Page() {
  <main><Screen/></main>
}
