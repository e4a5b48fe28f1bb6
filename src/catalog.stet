// The vendors' side of the story: release dates, upgrade paths, and each product's terms.
import ./batches { Ratio }
import ./days { Day, Period }

// A version as people name it, such as Draw 2.5.
pub data VersionName { product: Text, version: Text }

VersionName is Shown {
  fn text(self) -> Text { "{@product} {@version}" }
}

// A version as a catalog knows it. Within a product, a higher rank is a higher version.
pub data Version { product: Int, rank: Int }

// An offer to convert seats of one release, which holds on the days that it's `open`.
pub data UpgradePath { to: Version, ratio: Ratio, open: Period }

pub data Release { name: Text, day: Day, is_backport: Bool, paths: List<UpgradePath> = [] }

// How long a gap in maintenance the vendor lets a customer pay for.
pub type Reinstatement = not_offered | within(days: Size) | any_time

pub type VersionCount = Int where it >= 1

// How far below its own versions a seat may go. A `depth` of none is all the way.
pub data Downgrade { depth: VersionCount?, while_maintained: Bool = false }

pub data Product {
  releases: List<Release> = [],
  reinstatement: Reinstatement = :not_offered,
  downgrade: Downgrade? = none,
}

pub type Catalog { products: Map<Text, Product> = Map() }

pub type CatalogError =
  | unknown_product(Text)
  | unknown_version(VersionName)
  | repeated_release(VersionName)
  | release_out_of_order(VersionName)
  | path_not_upward
  | repeated_terms(Text)
  | repeated_downgrade(Text)

CatalogError is Shown {
  fn text(self) -> Text {
    match self {
      :unknown_product(product) => "no release of {product} has been listed"
      :unknown_version(name) => "no release {name} has been listed"
      :repeated_release(name) => "{name} is already listed"
      :release_out_of_order(name) =>
        "{name} came out before a lower version: list the lowest first, or mark that one backport"
      :path_not_upward => "a path within one product has to lead to a higher version"
      :repeated_terms(product) => "{product} already has terms for reinstatement"
      :repeated_downgrade(product) => "{product} already has downgrade rights"
    }
  }
}

pub fn Catalog.new() -> Catalog { Catalog {} }

// Adds a version above those that the product has so far. Names such as XP and CS6 have no order of
// their own, so the dates are checked to catch a list that's upside down. A backport is a version
// that came out after higher ones, so check `misplaced_backports` once they've all been added.
pub fn Catalog.add_release(edit self, name: VersionName, day: Day, is_backport: Bool = false) {
  if @find(name) is not none { fail CatalogError.repeated_release(name) }
  edit releases = @products.get_or_insert(name.product, Product {}).releases
  if releases.any(lower => not lower.is_backport and lower.day > day) {
    fail CatalogError.release_out_of_order(name)
  }

  releases.push(Release { name: name.version, day, is_backport })
}

// Returns the backports that no higher version came out before, or on the same day as. Each was
// probably added by its date, and so outranks the versions that it should be below.
pub fn Catalog.misplaced_backports(self) -> List<VersionName> {
  var misplaced = List<VersionName>()
  for name, product in @products {
    for rank, release in product.releases {
      higher = product.releases[rank + 1..]
      if release.is_backport and higher.all(other => other.day > release.day) {
        misplaced.push(VersionName { product: name, version: release.name })
      }
    }
  }

  misplaced
}

pub fn Catalog.add_path(
  edit self,
  from: VersionName,
  to: VersionName,
  ratio: Ratio = Ratio { takes: 1, gives: 1 },
  open: Period = days.all_time,
) {
  base = @find(from) else fail CatalogError.unknown_version(from)
  target = @find(to) else fail CatalogError.unknown_version(to)
  if base.product == target.product and target.rank <= base.rank {
    fail CatalogError.path_not_upward
  }

  edit release = @products.value_at(base.product).releases[base.rank]
  release.paths.push(UpgradePath { to: target, ratio, open })
}

pub fn Catalog.offer_reinstatement(edit self, product_name: Str, terms: Reinstatement) {
  edit product = @products.get(product_name) else fail CatalogError.unknown_product(product_name)
  if product.reinstatement is not :not_offered { fail CatalogError.repeated_terms(product_name) }
  product.reinstatement = terms
}

pub fn Catalog.allow_downgrade(edit self, product_name: Str, terms: Downgrade) {
  edit product = @products.get(product_name) else fail CatalogError.unknown_product(product_name)
  if product.downgrade is not none { fail CatalogError.repeated_downgrade(product_name) }
  product.downgrade = terms
}

pub fn Catalog.find(self, name: VersionName) -> Version? {
  claim if result is some(version) { @is_named(version, name) }
  claim every version: Version {
    if @is_named(version, name) { result is not none }
  }

  product = try @products.position(name.product)
  Version { product, rank: try @product(product).releases.find_where(r => r.name == name.version) }
}

pub spec fn Catalog.has_product(self, id: Int) -> Bool { 0 <= id < @products.size }

pub spec fn Catalog.has(self, version: Version) -> Bool {
  @has_product(version.product)
    and 0 <= version.rank < @products.value_at(version.product).releases.size
}

pub spec fn Catalog.is_named(self, version: Version, name: VersionName) -> Bool {
  @has(version)
    and @products.key_at(version.product) == name.product
    and @products.value_at(version.product).releases[version.rank].name == name.version
}

pub spec fn Catalog.release_day(self, version: Version) -> Int {
  require @has(version)

  @products.value_at(version.product).releases[version.rank].day
}

pub spec fn Catalog.terms(self, version: Version) -> Reinstatement {
  if @has_product(version.product) {
    @products.value_at(version.product).reinstatement
  } else {
    :not_offered
  }
}

pub fn Catalog.product(self, id: Int) -> read Product { @products.value_at(id) }

// Returns all the releases of a version's product.
pub fn Catalog.releases(self, version: Version) -> [Release] { @product(version.product).releases }

pub fn Catalog.release(self, version: Version) -> read Release { @releases(version)[version.rank] }

pub fn Catalog.name(self, version: Version) -> VersionName {
  claim @is_named(version, result)

  VersionName { product: @products.key_at(version.product), version: @release(version).name }
}
