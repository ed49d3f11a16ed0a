const form = document.forms.topUp;
const networks = ["MTN", "Glo", "Airtel"];
let balance = 200;

function show(text) {
  form.output.textContent = text;
}

for (const name of networks) {
  form.network.add(new Option(name));
}

form.addEventListener("submit", (event) => {
  event.preventDefault();
  const amount = form.amount.value;
  // The least you can buy is 50 :(
  if (amount < 50) {
    show("Too small :(");
  } else {
    balance = balance + amount;
    show(`Balance: ₦${balance}`);
  }
});
