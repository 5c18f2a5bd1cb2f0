// Gives every tab the same cloths.
{
  let dice = 1;
  const roll = () => (dice = (dice * 48271) % 0x7fffffff);
  Math.random = () => roll() / 0x7fffffff;
  crypto.getRandomValues = (numbers) => (numbers.forEach((_, at) => (numbers[at] = roll())), numbers);
}
